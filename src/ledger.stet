// The accounts of a floor's area. Each piece inside the outline is entered once, and is shared out
// among the spaces with nothing lost or gained.
import ./geometry { Area }

pub type Amount = Area where it >= 0

// What's on a piece of the plan. A void hides whatever is under it.
pub type Usage = floor | wall | void

pub data Areas { net: Amount = 0, gross: Amount = 0, void: Amount = 0 }

pub type Weight = i128 where it > 0
pub data Share { space: Size, weight: Weight }

// Estimates are rounded to 0.01 mm². That removes the noise of floats, which could otherwise tip an
// area that's exactly halfway between two printed figures.
const estimate_grain: Area = 20_000

pub type Ledger { pub readonly spaces: List<Areas>, pub readonly outline: Amount }
  // Gross areas plus voids add up to the outline.
  claim @spaces.sum(areas => areas.gross + areas.void) == @outline
  claim every areas in @spaces { areas.net <= areas.gross }

pub fn Ledger.new(space_count: Size) -> Ledger {
  Ledger { spaces: List.filled(space_count, Areas {}), outline: 0 }
}

pub spec fn Ledger.net(self) -> Int { @spaces.sum(areas => areas.net) }
pub spec fn Ledger.voids(self) -> Int { @spaces.sum(areas => areas.void) }

// Enters a piece of the plan, divided in proportion to the shares' weights.
pub fn Ledger.enter(edit self, area: Amount, usage: Usage, shares: [Share]) {
  require shares.size > 0
  claim @outline == old @outline + area
  claim @spaces.size == old @spaces.size
  claim @net() == (old self).net() + if usage is :floor { area } else { 0 }
  claim @voids() == (old self).voids() + if usage is :void { area } else { 0 }

  // Floor that isn't shared goes to its own space, and nothing else adds to a net area.
  claim if shares.size == 1 or usage is not :floor {
    every space, areas in @spaces {
      areas.net
        == (old @spaces)[space].net
          + if usage is :floor and space == shares[0].space { area } else { 0 }
    }
  }

  total_weight = shares.sum(share => share.weight)
  var left: Amount = area
  for share in shares[1..] {
    invariant @net() == (old self).net() + if usage is :floor { area - left } else { 0 }
    invariant @voids() == (old self).voids() + if usage is :void { area - left } else { 0 }

    part =
      area.mul_div(share.weight, total_weight, :floor) else panic("a part fits as the whole does")
    @credit(share.space, part, usage)
    left -= part
  }

  @credit(shares[0].space, left, usage)
}

pub spec fn Ledger.has_nets_of(self, other: Ledger) -> Bool {
  @spaces.size == other.spaces.size
    and every space, areas in @spaces { areas.net == other.spaces[space].net }
}

pub spec fn Ledger.has_totals_of(self, other: Ledger) -> Bool {
  @outline == other.outline and @net() == other.net() and @voids() == other.voids()
}

// Returns the accounts of the parts that the spaces are divided into. Each space's floor, walls and
// voids are shared among its own parts, in proportion to the estimates of those parts' areas.
pub fn Ledger.shared_out(self, parts_of: [List<Size>], estimates: [Areas]) -> Ledger {
  claim result.has_totals_of(self)
  claim result.spaces.size == estimates.size

  var divided = Ledger.new(estimates.size)
  for space, whole in @spaces {
    invariant divided.outline == @spaces[..space].sum(areas => areas.gross + areas.void)
    invariant divided.net() == @spaces[..space].sum(areas => areas.net)
    invariant divided.voids() == @spaces[..space].sum(areas => areas.void)

    parts = parts_of[space]
    divided.enter(whole.used_as(:floor), :floor, shares_of(:floor, parts, estimates))
    divided.enter(whole.used_as(:wall), :wall, shares_of(:wall, parts, estimates))
    divided.enter(whole.used_as(:void), :void, shares_of(:void, parts, estimates))
  }

  divided
}

fn Areas.used_as(self, usage: Usage) -> Amount {
  match usage {
    :floor => @net
    :wall => @gross - @net
    :void => @void
  }
}

// What's too small to show in any estimate goes to the first part.
fn shares_of(usage: Usage, parts: [Size], estimates: [Areas]) -> List<Share> {
  shares = parts.filter_map(space => {
    grains = (estimates[space].used_as(usage) + estimate_grain / 2) / estimate_grain
    Share { space, weight: try Weight.of(grains) }
  })

  if shares.is_empty() { [Share { space: parts[0], weight: 1 }] } else { shares }
}

fn Ledger.credit(edit self, space: Size, area: Amount, usage: Usage) {
  edit areas = @spaces[space]
  if usage is :floor { areas.net += area }
  if usage is :void { areas.void += area } else { areas.gross += area }
  @outline += area
}

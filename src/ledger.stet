// The accounts of a floor's area. Each piece inside the outline is entered once, and is shared out
// among the spaces with nothing lost or gained.
import ./geometry { Area }

pub type Amount = Area where it >= 0

// What's on a piece of the plan. A void hides whatever is under it.
pub type Usage = floor | wall | void

pub data Areas { net: Amount = 0, gross: Amount = 0, void: Amount = 0 }

pub type Weight = Int where it > 0
pub data Share { space: Size, weight: Weight }

pub type Ledger { pub readonly spaces: List<Areas>, pub readonly outline: Amount }
  // Gross areas plus voids add up to the outline.
  claim @spaces.sum(areas => areas.gross + areas.void) == @outline
  claim every areas in @spaces { areas.net <= areas.gross }

pub fn Ledger.new(space_count: Size) -> Ledger {
  Ledger { spaces: List.filled(space_count, Areas {}), outline: 0 }
}

pub spec fn Ledger.net(self) -> Int { @spaces.sum(areas => areas.net) }
pub spec fn Ledger.voids(self) -> Int { @spaces.sum(areas => areas.void) }

// Enters a piece of the plan, divided in proportion to the shares' weights.
pub fn Ledger.enter(edit self, area: Amount, usage: Usage, shares: [Share]) {
  require shares.size > 0
  claim @outline == old @outline + area
  claim @spaces.size == old @spaces.size
  claim @net() == (old self).net() + if usage is :floor { area } else { 0 }
  claim @voids() == (old self).voids() + if usage is :void { area } else { 0 }

  // Floor that isn't shared goes to its own space, and nothing else adds to a net area.
  claim if shares.size == 1 or usage is not :floor {
    every space, areas in @spaces {
      areas.net
        == (old @spaces)[space].net
          + if usage is :floor and space == shares[0].space { area } else { 0 }
    }
  }

  total_weight = shares.sum(share => share.weight)
  var left: Amount = area
  for share in shares[1..] {
    invariant @net() == (old self).net() + if usage is :floor { area - left } else { 0 }
    invariant @voids() == (old self).voids() + if usage is :void { area - left } else { 0 }

    part =
      area.mul_div(share.weight, total_weight, :floor) else panic("a part fits as the whole does")
    @credit(share.space, part, usage)
    left -= part
  }

  @credit(shares[0].space, left, usage)
}

fn Ledger.credit(edit self, space: Size, area: Amount, usage: Usage) {
  edit areas = @spaces[space]
  if usage is :floor { areas.net += area }
  if usage is :void { areas.void += area } else { areas.gross += area }
  @outline += area
}

// A zone's areas, and what it means for its tiles to have been entered.
part of zone

pub spec fn Zone.area(self) -> Int { range_list(0, @lots.size).sum(i => @area_at(i)) }
pub spec fn Zone.voids(self) -> Int { range_list(0, @lots.size).sum(i => @void_at(i)) }

pub spec fn Zone.net(self, space: Int) -> Int {
  range_list(0, @lots.size).sum(i => @net_at(i, space))
}

pub spec fn Zone.has_true_areas(self) -> Bool {
  every i, lot in @lots {
    lot is :elsewhere or @layout.tiles[i].area == face_area(@layout.graph.edges, i)
  }
}

// Of the first `count` tiles, the ledger has gained each one that's in the zone, and has it once.
// That goes for a tile under several voids too. A whole space's net area gains just its own floor.
spec fn Zone.has_added(self, before: Ledger, after: Ledger, owners: Owners, count: Int) -> Bool {
  numbers = range_list(0, count)
  0 <= count <= @lots.size
    and after.spaces.size == before.spaces.size
    and after.outline == before.outline + numbers.sum(i => @area_at(i))
    and after.voids() == before.voids() + numbers.sum(i => @void_at(i))
    and if owners is :spaces(_) {
      every space, areas in after.spaces {
        areas.net == before.spaces[space].net + numbers.sum(i => @net_at(i, space))
      }
    }
}

spec fn Zone.area_at(self, i: Int) -> Int {
  if @lots[i] is :elsewhere { 0 } else { @layout.tiles[i].area }
}

spec fn Zone.void_at(self, i: Int) -> Int {
  if @layout.tiles[i].voids.is_empty() { 0 } else { @area_at(i) }
}

spec fn Zone.net_at(self, i: Int, space: Int) -> Int {
  is_own = @lots[i] is :floor(own) and own == space
  if is_own and @layout.tiles[i].voids.is_empty() { @layout.tiles[i].area } else { 0 }
}

// Terms for the claims in lineup.stet and tiles.stet.
part of stage

// Each number below the size is one member's rank, and there are no other ranks.
spec fn are_ranks(ranks: [Size?], size: Int) -> Bool {
  ranks.count(rank => rank is none) == ranks.size - size
    and (every number in 0..size {
      any rank in ranks { rank == number }
    })
    and every i, rank in ranks {
      if rank is some(number) {
        number < size and every j in 0..i { ranks[j] != rank }
      }
    }
}

// A member has a rank just if the list names it, and that's the number of members named before it.
spec fn follow_the_list<Id: Key + Copy + Owned>(
  ranks: [Size?],
  members: [Member<Id>],
  ids: [Id],
) -> Bool {
  ranks.size == members.size and every i, member in members {
    if ranks[i] is some(rank) {
      ids.has(member.id) and rank == rank_in(ids, members, member.id)
    } else {
      not ids.has(member.id)
    }
  }
}

// The position of a member among those who aren't featured.
spec fn Lineup.slot(self, at: Int) -> Int {
  @ranks[..at.clamp(0, @ranks.size)].count(rank => rank is none)
}

// It's the tile for the member at this position.
spec fn Lineup.gives<Id: Key + Copy + Owned>(
  self,
  at: Int,
  tile: Tile<Id>,
  members: [Member<Id>],
  featured_frame: Frame,
  seated: [Tile<Id>],
) -> Bool {
  if not (0 <= at < min(@ranks.size, members.size)) { return false }
  rank = @ranks[at] else return @slot(at) < seated.size and tile == seated[@slot(at)]
  tile.id == members[at].id
    and tile.page == 0
    and tile.seat is none
    and rank < @size <= featured_frame.grid.capacity()
    and tile.rect == featured_frame.rect(rank, @size)
}

// Just the members with places in the lineup are featured, and each has that place in the frame.
spec fn Lineup.features<Id: Key + Copy + Owned>(self, tiles: [Tile<Id>], plan: Plan) -> Bool {
  tiles.size == @ranks.size and every at, tile in tiles {
    if @ranks[at] is some(rank) {
      tile.page == 0
        and tile.seat is none
        and plan.featured_frame is some(featured_frame)
        and rank < @size <= featured_frame.grid.capacity()
        and tile.rect == featured_frame.rect(rank, @size)
    } else {
      tile.seat is not none
    }
  }
}

// Works out who is featured and in what order, and keeps them apart from those who need seats.
part of stage

// For each member, its place among the featured tiles if it has one, and how many have.
type Lineup { ranks: List<Size?>, size: Size }
  claim are_ranks(@ranks, @size)

// Skips an id that isn't a member's, or that has already come up. Fails if the members' ids repeat.
fn line_up<Id: Key + Copy + Owned>(members: [Member<Id>], featured: [Id]) -> Lineup fails Problem {
  claim fails == not members.all_distinct(member => member.id)
  claim if fails { fails :duplicate_id(at) and is_first_repeat(members, at) }
  claim if succeeds { follow_the_list(result.ranks, members, featured) }
  claim if succeeds { result.size == count_named(members, featured) }

  ids = ids_of(members)
  var ranks = List<Size?>.filled(members.size, none), size = 0
  for done, id in featured {
    invariant are_ranks(ranks, size) and size <= done
    invariant size == count_named(members, featured[..done])
    invariant every i, member in members {
      (ranks[i] is not none) == featured[..done].has(member.id)
    }

    invariant every i, member in members {
      if ranks[i] is some(rank) { rank == rank_in(featured, members, member.id) }
    }

    if ids.position(id) is some(at) and ranks[at] is none {
      proof count_differs_at(
        members,
        at,
        member => featured[..done].has(member.id),
        member => featured[..done + 1].has(member.id),
      )
      ranks[at] = size
      size += 1
    } else {
      proof count_same(
        members,
        member => featured[..done].has(member.id),
        member => featured[..done + 1].has(member.id),
      )
    }
  }

  Lineup { ranks, size }
}

// Returns the ids in the members' order.
fn ids_of<Id: Key + Copy + Owned>(members: [Member<Id>]) -> Set<Id> fails Problem {
  claim fails == not members.all_distinct(member => member.id)
  claim if fails { fails :duplicate_id(at) and is_first_repeat(members, at) }
  claim if succeeds {
    result.size == members.size and every i, member in members { result.position(member.id) == i }
  }

  claim if succeeds {
    every id: Id {
      if result.position(id) is some(at) { at < members.size and members[at].id == id }
    }
  }

  var seen = Set<Id>()
  for at, member in members {
    invariant seen.size == at and every i in 0..at { seen.key_at(i) == members[i].id }

    if not seen.add(member.id) { fail :duplicate_id(at) }
  }

  seen
}

// Returns the members who aren't featured.
fn Lineup.others<Id: Key + Copy + Owned>(self, members: [Member<Id>]) -> List<Member<Id>> {
  proved require @ranks.size == members.size, members.all_distinct(member => member.id)

  claim result.size == members.size - @size and result.all_distinct(member => member.id)
  claim every at, member in members {
    if @ranks[at] is none { @slot(at) < result.size and result[@slot(at)] == member }
  }

  claim every slot in 0..result.size {
    any at in 0..members.size { @ranks[at] is none and @slot(at) == slot }
  }

  var others = List<Member<Id>>()
  others.reserve(members.size)
  for at, member in members {
    invariant others.size == @slot(at) and others.all_distinct(other => other.id)
    invariant every i in 0..at {
      if @ranks[i] is none { @slot(i) < others.size and others[@slot(i)] == members[i] }
    }

    invariant every slot in 0..others.size {
      any i in 0..at { @ranks[i] is none and @slot(i) == slot }
    }

    if @ranks[at] is none { others.push(member) }
  }

  others
}

// Returns every member's tile, given the featured tiles' frame and the others' tiles.
fn Lineup.tiles<Id: Key + Copy + Owned>(
  self,
  members: [Member<Id>],
  featured_frame: Frame,
  seated: [Tile<Id>],
) -> List<Tile<Id>> {
  proved require @ranks.size == members.size, seated.size == members.size - @size
  proved require featured_frame.grid.has_places_for(@size)
  proved require every tile in seated { tile.seat is not none }

  claim result.size == members.size and result.count(tile => tile.seat is none) == @size
  claim every at, tile in result { @gives(at, tile, members, featured_frame, seated) }

  var tiles = List<Tile<Id>>(), next = 0
  tiles.reserve(members.size)
  for at, member in members {
    invariant tiles.size == at and next == @slot(at)
    invariant tiles.count(tile => tile.seat is none) == at - next

    if @ranks[at] is some(rank) {
      tiles.push(Tile {
        id: member.id,
        page: 0,
        rect: featured_frame.rect(rank, @size),
        seat: none,
      })
    } else {
      tiles.push(seated[next])
      next += 1
    }
  }

  tiles
}

// Works out who is featured and in what order, and keeps them apart from those who need seats.
part of stage

// For each member, its place among the featured tiles if it has one, and how many have.
data Lineup { ranks: List<Size?>, size: Size }

fn line_up<Id: Key + Copy + Owned>(members: [Member<Id>], featured: [Id]) -> Lineup fails Problem {
  claim fails == not members.all_distinct(member => member.id)
  claim if fails { fails :duplicate_id(at) and is_first_repeat(members, at) }

  ids = ids_of(members)
  var ranks = List<Size?>.filled(members.size, none), size = 0
  for id in featured {
    if ids.position(id) is some(at) and ranks[at] is none {
      ranks[at] = size
      size += 1
    }
  }

  Lineup { ranks, size }
}

// Returns the ids in the members' order.
fn ids_of<Id: Key + Copy + Owned>(members: [Member<Id>]) -> Set<Id> fails Problem {
  claim fails == not members.all_distinct(member => member.id)
  claim if fails { fails :duplicate_id(at) and is_first_repeat(members, at) }

  var seen = Set<Id>()
  for at, member in members {
    invariant every id: Id {
      seen.has(id) == any i in 0..at { members[i].id == id }
    }

    if not seen.add(member.id) { fail :duplicate_id(at) }
  }

  seen
}

// Returns the members who aren't featured.
fn Lineup.others<Id: Key + Copy + Owned>(self, members: [Member<Id>]) -> List<Member<Id>> {
  var others = List<Member<Id>>()
  others.reserve(members.size)
  for at, member in members {
    if @ranks[at] is none { others.push(member) }
  }

  others
}

// Returns every member's tile, given the featured tiles' frame and the others' tiles.
fn Lineup.tiles<Id: Key + Copy + Owned>(
  self,
  members: [Member<Id>],
  front: Frame,
  seated: [Tile<Id>],
) -> List<Tile<Id>> {
  var tiles = List<Tile<Id>>(), next = 0
  tiles.reserve(members.size)
  for at, member in members {
    if @ranks[at] is some(rank) {
      tiles.push(Tile { id: member.id, page: 0, rect: front.place(rank, @size).rect, seat: none })
    } else {
      tiles.push(seated[next])
      next += 1
    }
  }

  tiles
}

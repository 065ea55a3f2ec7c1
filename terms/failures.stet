// Terms for when a call fails. `cap_is_enough` is with the cap's terms.
part of stage

// A list in a proof can be of any length, so a term has to compare a count with this before it can
// pass that count to code as a Size. No real list comes near it.
const largest_size = Size.largest()

pub spec fn can_be_arranged<Id: Key + Copy + Owned>(
  window: Extent,
  rules: Rules,
  members: [Member<Id>],
  featured: [Id],
  shape: Ratio?,
) -> Bool {
  can_be_arranged_but_for_the_cap(window, rules, members, featured, shape)
    and cap_is_enough(rules, members.size, count_named(members, featured))
}

// The ids differ, and the window has room for an ordinary tile, for the featured ones, and for a
// strip if there's to be one.
pub spec fn can_be_arranged_but_for_the_cap<Id: Key + Copy + Owned>(
  window: Extent,
  rules: Rules,
  members: [Member<Id>],
  featured: [Id],
  shape: Ratio?,
) -> Bool {
  if not members.all_distinct(member => member.id) { return false }
  if members.size == 0 { return true }
  size = count_named(members, featured)
  has_room_for_a_tile(window, rules)
    and has_room_to_feature(window, rules, size, shape)
    and (size == 0
      or size == members.size
      or (size <= largest_size
        and strip.has_room_for_a_strip(window, rules, Panel { size, shape })))
}

pub spec fn is_first_repeat<Id: Key + Copy + Owned>(members: [Member<Id>], at: Int) -> Bool {
  0 <= at < members.size
    and members[..at].all_distinct(member => member.id)
    and members[..at].any(member => member.id == members[at].id)
}

pub spec fn has_room_for_a_tile(window: Extent, rules: Rules) -> Bool {
  any tile: Extent { rules.allows(tile) and tile.fits_in(window) }
}

pub spec fn has_room_to_feature(window: Extent, rules: Rules, size: Int, shape: Ratio?) -> Bool {
  size <= 0
    or (size <= largest_size
      and any grid: Grid { Panel { size, shape }.is_shown_by(grid, window, rules) })
}

// The ids differ, and the window has room for one tile. If there's to be a strip, both the window
// and the cap have room for two.
pub spec fn can_feature_one<Id: Key + Copy + Owned>(
  window: Extent,
  rules: Rules,
  members: [Member<Id>],
  featured: Id?,
) -> Bool {
  if not members.all_distinct(member => member.id) { return false }
  if members.size == 0 { return true }
  if members.size > 1 and members.any(member => featured == member.id) {
    return rules.tile_cap != 1 and any tile: Extent { strip.fits_twice(tile, window, rules) }
  }

  has_room_for_a_tile(window, rules)
}

// Lemmas for the claims that `arrange` adds to those of `arrange_featuring`.
part of stage

// For a list of at most one id and no shape, the two accounts of when a call fails agree.
proof fn featuring_one_needs_room_for_two<Id: Key + Copy + Owned>(
  window: Extent,
  rules: Rules,
  members: [Member<Id>],
  featured: Id?,
) {
  spec list = as_list(featured)
  claim can_be_arranged(window, rules, members, list, none)
    == can_feature_one(window, rules, members, featured)
  claim if members.all_distinct(member => member.id) { count_named(members, list) <= 1 }
  claim if members.all_distinct(member => member.id) and has_room_for_a_tile(window, rules) {
    has_room_to_feature(window, rules, count_named(members, list), none)
  }

  strip.one_tile_leaves_a_strip(window, rules)
  if not members.any(member => featured == member.id) { prove count_named(members, list) == 0 }

  if rules.largest_tile(window) is some(tile) {
    prove Panel { size: 1, shape: none }.is_shown_by(
      Grid { columns: 1, rows: 1, tile },
      window,
      rules,
    )
  }
}

// One featured tile of the ordinary kind never limits the size of the others.
proof fn one_holds_nobody_back<Id: Key + Copy + Owned>(
  layout: Layout<Id>,
  previous: Layout<Id>,
  window: Extent,
  rules: Rules,
) {
  require layout.featured_count() <= 1, layout.divides_the_window(window, rules, none)
  require layout.has_the_largest_equal_tiles(window, rules), layout.breaks_ties_by(previous, rules)

  claim layout.is_not_held_back(previous, rules)

  if layout.split() is some(split) {
    strip.one_tile_limits_nothing(split, window, rules, layout.allowance(rules))
    spec room = split.ordinary_frame.room.extent()
    prove every other: Grid {
      if other.fits_in(room, rules, no_limit) { other.fits_in(room, rules, layout.limit()) }
    }
  }
}

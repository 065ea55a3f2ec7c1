// Stet proves a library from the file with this name. A generic function is proved only for the
// types that it's called with, so this calls each law and each public function with Text ids and
// with Int ids. It makes no claims of its own.
import ./laws { add_a_cap, change_crowd, change_priority }
import ./stage { Extent, Layout, Member, Ratio, Rules, Tile, TileCap, arrange, no_cap }

pub fn change_priority_by_name(
  window: Extent,
  rules: Rules,
  members: [Member<Text>],
  earlier: Layout<Text>,
  featured: [Text],
  shape: Ratio?,
  changed: Size,
  priority: Int,
) -> (Layout<Text>, Layout<Text>) {
  require changed < members.size

  change_priority(window, rules, members, earlier, featured, shape, changed, priority)
}

pub fn change_priority_by_number(
  window: Extent,
  rules: Rules,
  members: [Member<Int>],
  earlier: Layout<Int>,
  featured: [Int],
  shape: Ratio?,
  changed: Size,
  priority: Int,
) -> (Layout<Int>, Layout<Int>) {
  require changed < members.size

  change_priority(window, rules, members, earlier, featured, shape, changed, priority)
}

pub fn change_crowd_by_name(
  window: Extent,
  rules: Rules,
  members: [Member<Text>],
  earlier: Layout<Text>,
  featured: [Text],
  shape: Ratio?,
  next_members: [Member<Text>],
  next_featured: [Text],
) -> (Layout<Text>, Layout<Text>) {
  change_crowd(window, rules, members, earlier, featured, shape, next_members, next_featured)
}

pub fn change_crowd_by_number(
  window: Extent,
  rules: Rules,
  members: [Member<Int>],
  earlier: Layout<Int>,
  featured: [Int],
  shape: Ratio?,
  next_members: [Member<Int>],
  next_featured: [Int],
) -> (Layout<Int>, Layout<Int>) {
  change_crowd(window, rules, members, earlier, featured, shape, next_members, next_featured)
}

pub fn add_a_cap_by_name(
  window: Extent,
  rules: Rules,
  members: [Member<Text>],
  previous: Layout<Text>,
  featured: [Text],
  shape: Ratio?,
  cap: TileCap,
) -> (Layout<Text>, Layout<Text>?) {
  require rules.tile_cap == no_cap

  add_a_cap(window, rules, members, previous, featured, shape, cap)
}

pub fn add_a_cap_by_number(
  window: Extent,
  rules: Rules,
  members: [Member<Int>],
  previous: Layout<Int>,
  featured: [Int],
  shape: Ratio?,
  cap: TileCap,
) -> (Layout<Int>, Layout<Int>?) {
  require rules.tile_cap == no_cap

  add_a_cap(window, rules, members, previous, featured, shape, cap)
}

pub fn feature_one_by_name(
  window: Extent,
  rules: Rules,
  members: [Member<Text>],
  previous: Layout<Text>,
  featured: Text?,
) -> Layout<Text> {
  arrange(window, rules, members, previous, featured)
}

pub fn feature_one_by_number(
  window: Extent,
  rules: Rules,
  members: [Member<Int>],
  previous: Layout<Int>,
  featured: Int?,
) -> Layout<Int> {
  arrange(window, rules, members, previous, featured)
}

pub fn open_page_by_name(
  layout: Layout<Text>,
  number: Int,
) -> (List<Tile<Text>>, List<Tile<Text>>) {
  (layout.page(number), layout.visible(number))
}

pub fn open_page_by_number(layout: Layout<Int>, number: Int) -> (List<Tile<Int>>, List<Tile<Int>>) {
  (layout.page(number), layout.visible(number))
}

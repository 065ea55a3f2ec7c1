// Terms for the cap, and for how many tiles a page holds.
part of stage

// Whichever page is open, no more tiles are in view than the cap.
pub spec fn Layout.keeps_within(self, cap: Int) -> Bool {
  every number: Int { @in_view(number) <= cap }
}

pub spec fn Layout.in_view(self, number: Int) -> Int {
  @tiles.count(tile => tile.page == number or tile.seat is none)
}

// How many of the ordinary tiles the cap lets a page hold. The code treats `no_cap` as just a large
// number. This term and `cap_is_enough` treat it as no limit at all, so the claims would fail if
// any crowd could reach it.
pub spec fn Layout.allowance(self, rules: Rules) -> Int {
  if rules.tile_cap == no_cap { return @seat_count() }
  min(@seat_count(), rules.tile_cap - @featured_count())
}

// The number of ordinary tiles on a full page.
pub spec fn Layout.page_size(self, rules: Rules) -> Int {
  ordinary_frame = @frame else return 0
  min(@allowance(rules), ordinary_frame.grid.columns * ordinary_frame.grid.rows)
}

// It covers the featured tiles, and one more if anyone isn't featured. `no_cap` always does, for
// the reason that's given at `allowance`.
pub spec fn cap_is_enough(rules: Rules, members: Int, featured: Int) -> Bool {
  rules.tile_cap == no_cap or featured + Int(members > featured) <= rules.tile_cap
}

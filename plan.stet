// Decides whether a crowd can be arranged, and then how the window is divided. Only the numbers of
// members matter here, and not who they are.
part of stage

// How many members are featured and how many aren't, and any shape for the featured tiles.
type Crowd { featured: Size, ordinary: Size, shape: Ratio? } where featured + ordinary > 0

// A kind of tile has a frame just if the crowd has such members. There's a strip if it has both.
type Plan { featured_frame: Frame?, ordinary_frame: Frame?, strip_side: Side? }

fn Crowd.panel(self) -> Panel? {
  if @featured > 0 { Panel { size: @featured, shape: @shape } } else { none }
}

// Fails with the first of these problems that applies.
fn Crowd.check(self, window: Extent, rules: Rules) fails Problem {
  if rules.largest_tile(window) is none { fail :window_too_small }
  if @panel() is some(panel) {
    if not panel.fits_in(window, rules) { fail :no_room_for_featured }
    if @ordinary > 0 and not strip.fits_beside(panel, window, rules) { fail :no_room_for_strip }
  }

  // Dropping featured members to keep within the cap would hide a mistake from the caller.
  if @featured + min(@ordinary, 1) > rules.tile_cap { fail :cap_too_low }
}

// Returns how many of the ordinary members the cap lets a page hold, beside the featured ones.
fn Crowd.allowance(self, rules: Rules) -> Int { min(@ordinary, rules.tile_cap - @featured) }

// Returns the best frames. Past the check, they're sure to exist.
fn Crowd.plan(
  self,
  window: Extent,
  rules: Rules,
  previous_side: Side?,
  previous_columns: Int?,
) -> Plan fails Problem {
  @check(window, rules)

  room = window.at_origin()
  allowance = @allowance(rules)
  panel = @panel() else {
    ordinary_frame = Frame.best(room, rules, allowance, previous_columns) else panic("a tile fits")
    return Plan { featured_frame: none, ordinary_frame, strip_side: none }
  }

  if @ordinary == 0 {
    grid = panel.best_grid(window, rules) else panic("the panel fits")
    featured_frame = Frame { grid, room, gap: rules.gap }
    return Plan { featured_frame, ordinary_frame: none, strip_side: none }
  }

  split = strip.best_split(window, rules, panel, allowance, previous_side, previous_columns)
    else panic("a strip fits")
  Plan {
    featured_frame: split.featured_frame,
    ordinary_frame: split.ordinary_frame,
    strip_side: split.side,
  }
}

// Windows and rules for the tests to share, and a plain reading of the rules that calls none of the
// package's code.
import ./grid { Grid }
import ./shape { Extent, Length, Pixels, Ratio, Rect, Rules, StripPercent }

pub const hd = Extent { width: 1280, height: 720 }
pub const full_hd = Extent { width: 1920, height: 1080 }

pub const wide = Ratio { width: 16, height: 9 }
pub const phone = Ratio { width: 9, height: 16 }
pub const square = Ratio { width: 1, height: 1 }
pub const video = Rules { narrowest: wide, widest: wide, min_width: 160, min_height: 90 }
pub const readme_rules = Rules { ..video, narrowest: Ratio { width: 4, height: 3 }, gap: 8 }

pub fn rect_at(x: Pixels, y: Pixels, width: Pixels, height: Pixels) -> Rect {
  Rect { x, y, width, height }
}

pub fn grid_of(columns: Length, rows: Length, width: Pixels, height: Pixels) -> Grid {
  Grid { columns, rows, tile: Extent { width, height } }
}

type Few = Int where 1 <= it <= 4
type Gap = Int where 0 <= it <= 2

// Rules with numbers so small that a test can try every tile.
pub data SmallRules {
  one: (Few, Few),
  other: (Few, Few),
  minimum: (Few, Few),
  gap: Gap,
  strip_percent: StripPercent,
}

pub fn SmallRules.rules(self) -> Rules {
  one = Ratio { width: @one.0, height: @one.1 }
  other = Ratio { width: @other.0, height: @other.1 }
  is_in_order = one.width * other.height <= other.width * one.height
  (narrowest, widest) = if is_in_order { (one, other) } else { (other, one) }
  Rules {
    narrowest,
    widest,
    min_width: @minimum.0,
    min_height: @minimum.1,
    gap: @gap,
    strip_percent: @strip_percent,
  }
}

pub type SmallSide = Int where 0 <= it <= 24

pub fn is_allowed(rules: Rules, width: Int, height: Int) -> Bool {
  if width < rules.min_width or height < rules.min_height { return false }
  is_too_wide = (width - 1) * rules.widest.height >= height * rules.widest.width
  is_too_tall = (height - 1) * rules.narrowest.width >= width * rules.narrowest.height
  not is_too_wide and not is_too_tall
}

pub fn allowed_tiles(rules: Rules, room: Extent) -> List<Extent> {
  var tiles = List<Extent>()
  for width in 1..=room.width {
    for height in 1..=room.height {
      if is_allowed(rules, width, height) { tiles.push(Extent { width, height }) }
    }
  }

  tiles
}

pub type SmallShape = (Few, Few)

pub fn ratio_of(sides: SmallShape) -> Ratio { Ratio { width: sides.0, height: sides.1 } }

pub fn is_featured_size(rules: Rules, shape: Ratio?, width: Int, height: Int) -> Bool {
  ratio = shape else return is_allowed(rules, width, height)
  if not is_allowed(Rules { ..rules, narrowest: ratio, widest: ratio }, width, height) {
    return false
  }

  for across in 1..=width {
    for down in 1..=height {
      if is_allowed(rules, across, down) { return true }
    }
  }

  false
}

pub fn featured_tiles(rules: Rules, shape: Ratio?, room: Extent) -> List<Extent> {
  ratio = shape else return allowed_tiles(rules, room)
  allowed_tiles(Rules { ..rules, narrowest: ratio, widest: ratio }, room)
    .filter(tile => is_featured_size(rules, shape, tile.width, tile.height))
}

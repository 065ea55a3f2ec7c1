// Sizes in whole pixels, and the rules that say which of them a tile may have.

// Window systems measure in 32 bits. The limit also keeps an area within an Int.
const max_pixels = 0x7fff_ffff

pub type Pixels = Int where 0 <= it <= max_pixels
pub type Length = Int where 1 <= it <= max_pixels

pub data Extent { width: Pixels, height: Pixels }

// Every tile fits in this.
pub const no_limit = Extent { width: max_pixels, height: max_pixels }

pub fn Extent.area(self) -> Int { @width * @height }

pub spec fn Extent.fits_in(self, room: Extent) -> Bool {
  @width <= room.width and @height <= room.height
}

// x and y are the top left corner, measured from the window's.
pub data Rect { x: Pixels, y: Pixels, width: Pixels, height: Pixels }
  where x + width <= max_pixels and y + height <= max_pixels

// The code and the claims both call these two, so a slip in one could hide in both.
pub fn Extent.at_origin(self) -> Rect {
  claim result.x == 0 and result.y == 0 and result.width == @width and result.height == @height

  Rect { x: 0, y: 0, width: @width, height: @height }
}

pub fn Rect.extent(self) -> Extent {
  claim result.width == @width and result.height == @height

  Extent { width: @width, height: @height }
}

pub spec fn Rect.is_inside(self, outer: Rect) -> Bool {
  @x >= outer.x
    and @y >= outer.y
    and @x + @width <= outer.x + outer.width
    and @y + @height <= outer.y + outer.height
}

pub spec fn Rect.is_clear_of(self, other: Rect, gap: Int) -> Bool {
  @x + @width + gap <= other.x
    or other.x + other.width + gap <= @x
    or @y + @height + gap <= other.y
    or other.y + other.height + gap <= @y
}

pub spec fn Rect.is_read_before(self, other: Rect) -> Bool {
  @y + @height <= other.y or (@y == other.y and @x + @width <= other.x)
}

// The same space is left at both ends of the room, and an odd pixel goes at the far end.
pub spec fn is_centered(start: Int, length: Int, room: Int) -> Bool {
  start <= room - (start + length) <= start + 1
}

// A proportion, such as 16 by 9.
pub data Ratio { width: Length, height: Length }

// The featured tiles are the main thing in view, so the strip can't ask for more than half.
pub type StripPercent = Int where 0 <= it <= 50

pub type TileCap = Int where it >= 1

// No list is this long. A larger number couldn't be passed to a JavaScript host in its rules.
pub const no_cap: TileCap = (1 << 53) - 1

pub data Rules {
  // The range of proportions. To allow only one, give it for both.
  narrowest: Ratio,
  widest: Ratio,
  min_width: Length,
  min_height: Length,
  // The space between neighboring tiles. None is added at the window's edges.
  gap: Pixels = 0,
  // How much of the window the featured tiles have to leave for the strip beside them. The strip
  // gets more if a tile of the minimum size needs it, or if the featured tiles can't use the rest.
  strip_percent: StripPercent = 25,
  // The most tiles that may be in view at once, featured ones included. It isn't optional, since
  // the none that `TileCap.of` gives for a number below 1 would then lift the cap.
  tile_cap: TileCap = no_cap,
} where narrowest.width * widest.height <= widest.width * narrowest.height

// A tile is in proportion if taking less than a pixel off one side would put it in the range.
// Without that leeway, a tile of exactly 16 by 9 could only grow in steps of 16 pixels.
pub spec fn Rules.allows(self, tile: Extent) -> Bool {
  tile.width >= @min_width
    and tile.height >= @min_height
    and (tile.width - 1) * @widest.height < tile.height * @widest.width
    and (tile.height - 1) * @narrowest.width < tile.width * @narrowest.height
}

// Returns the allowed tile that is both the widest and the tallest to fit in the room, if any fits.
pub fn Rules.largest_tile(self, room: Extent) -> Extent? {
  claim if result is some(tile) { @allows(tile) and tile.fits_in(room) }
  claim every other: Extent {
    if @allows(other) and other.fits_in(room) { result is some(tile) and other.fits_in(tile) }
  }

  // It spans the room one way, and more room the other way wouldn't help.
  claim if result is some(tile) { tile.width == room.width or tile.height == room.height }
  claim every other: Extent {
    if result is some(tile) and @allows(other) {
      (tile.width == room.width or other.height > room.height or other.fits_in(tile))
        and (tile.height == room.height or other.width > room.width or other.fits_in(tile))
    }
  }

  width = min(room.width, (room.height * @widest.width).ceil_div(@widest.height))
  height = min(room.height, (room.width * @narrowest.height).ceil_div(@narrowest.width))
  if width < @min_width or height < @min_height { return none }
  Extent { width, height }
}

// Returns the minimum size, with one side lengthened if that's needed to put it in proportion.
// Returns none if that side would be longer than any window.
pub fn Rules.smallest_tile(self) -> Extent? {
  claim if result is some(tile) { @allows(tile) }
  claim every other: Extent {
    if @allows(other) { result is some(tile) and tile.fits_in(other) }
  }

  width = max(@min_width, (@min_height - 1) * @narrowest.width / @narrowest.height + 1)
  height = max(@min_height, (@min_width - 1) * @widest.height / @widest.width + 1)
  Extent { width: try Pixels.of(width), height: try Pixels.of(height) }
}

#!/bin/sh
# A caller's release proves the package's generic code again for each type of id, so this releases
# every public function with each kind of id, and a library for JavaScript. It takes some minutes.
. slow/support/caller.sh

cat > src/calls.stet <<'END'
import ui/stage { Extent, Layout, Member, Ratio, Rect, Rules, arrange, arrange_featuring }

const rules = Rules {
  narrowest: Ratio { width: 4, height: 3 },
  widest: Ratio { width: 16, height: 9 },
  min_width: 160,
  min_height: 90,
  gap: 8,
}

// Returns a lone member's rectangle, first as an ordinary tile and then as a featured one.
pub fn lone_rects<Id: Key + Copy + Owned>(id: Id) -> List<Rect> {
  window = Extent { width: 1920, height: 1080 }
  members = [Member<Id> { id }]
  ordinary = arrange(window, rules, members, Layout.new())
  featured = arrange_featuring(window, rules, members, ordinary, [id])
  (ordinary.page(0) + featured.visible(0).filter(tile => tile.is_featured())).map(tile => tile.rect)
}
END

# Takes a type, an id of that type, and any declaration that they need.
release_with() {
  echo "Releasing with ids of type $1"
  cat > src/main.stet <<END
import ./calls { lone_rects }

${3-}

fn main() {
  id: $1 = $2
  for rect in lone_rects(id) { Console.print("{rect.width}x{rect.height} at {rect.x},{rect.y}") }
}
END
  stet release
  out/main > "$scratch/printed"
  printf '1920x1080 at 0,0\n1920x1080 at 0,0\n' | diff - "$scratch/printed"
}

release_with Int 1
release_with Text '"Ada"'
release_with Feed 'Feed { name: "Ada", is_screen: false }' 'data Feed { name: Text, is_screen: Bool }'
release_with Seat ':guest(1)' 'type Seat = host | guest(Int) | user(Text)'
release_with '(Int, Text)' '(1, "camera")'
release_with 'Int?' none
release_with 'List<u8>' '[1, 2]'
release_with '[u8; 16]' '[0; 16]'

echo "Releasing a library for JavaScript"
cat > src/gallery.stet <<'END'
import ui/stage { Problem, Rect }
import ./calls { lone_rects }

export fn rects(id: Int) -> List<Rect> fails Problem { lone_rects(id) }
END
stet release src/gallery.stet --lib js -o out/js

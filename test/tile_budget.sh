#!/bin/sh
# A caller's budget of tiles is only known at run time, and one below 1 never means no cap.
. test/support/caller.sh

# Builds a program that arranges 200 members, with this expression as the cap.
build_with_cap() {
  cat > src/main.stet <<END
import ui/stage { Extent, Layout, Length, Member, Pixels, Ratio, Rules, TileCap, arrange }

fn main() -> u8 {
  [argument] = Env.args() else panic("give a budget")
  budget = argument.to_int() else panic("give a number")
  rules = Rules {
    narrowest: Ratio { width: 4, height: 3 },
    widest: Ratio { width: 16, height: 9 },
    min_width: 160,
    min_height: 90,
    gap: 8,
    tile_cap: $1,
  }

  members = List.filled_by(200, at => Member<Int> { id: at + 1 })
  layout = arrange(Extent { width: 1920, height: 1080 }, rules, members, Layout.new())
  Console.print("{layout.page_count} pages, {layout.visible(0).size} in view")
  rect = layout.tiles[0].rect
  Console.print("{rect.width}x{rect.height} at {rect.x},{rect.y}")
  0
}
END
  stet build src/main.stet --dev -o "$scratch/main" > "$scratch/said" 2>&1
}

fail() { echo "$1"; cat "$scratch/said"; exit 1; }

expect_one_tile() {
  "$scratch/main" 1 > "$scratch/said"
  printf '200 pages, 1 in view\n1920x1080 at 0,0\n' | diff - "$scratch/said"
}

expect_refusal() {
  build_with_cap "$1" || return 0
  expect_one_tile
  for budget in 0 -1; do
    if "$scratch/main" "$budget" > "$scratch/said" 2>&1; then fail "$1 accepts $budget"; fi
  done
}

# The budget may go through any check of a range, or through none.
for check in TileCap Length Pixels Size; do expect_refusal "$check.of(budget)"; done
expect_refusal budget

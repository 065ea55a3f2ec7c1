#!/bin/sh
# A caller's budget of tiles is only known at run time, and one below 1 never means no cap.
set -eu

# A program in a subfolder sees only what a caller would.
mkdir -p tmp
scratch=$(mktemp -d tmp/budget_XXXXXX)
trap 'rm -rf "$scratch"' EXIT

# Builds a program that arranges 200 members, with this expression as the cap.
build_with_cap() {
  cat > "$scratch/main.stet" <<END
import stage { Extent, Layout, Length, Member, Pixels, Ratio, Rules, TileCap, arrange }

fn main() -> u8 {
  [argument] = Env.args() else panic("give a budget")
  budget = argument.to_int() else panic("give a number")
  rules = Rules {
    narrowest: Ratio { width: 4, height: 3 },
    widest: Ratio { width: 16, height: 9 },
    min_width: 160,
    min_height: 90,
    gap: 8,
    tile_cap: $1,
  }

  members = List.filled_by(200, at => Member<Int> { id: at + 1 })
  layout = arrange(Extent { width: 1920, height: 1080 }, rules, members, Layout.new())
  Console.print("{layout.page_count} pages, {layout.visible(0).size} in view")
  rect = layout.tiles[0].rect
  Console.print("{rect.width}x{rect.height} at {rect.x},{rect.y}")
  0
}
END
  stet build "$scratch/main.stet" --dev -o "$scratch/main" > "$scratch/said" 2>&1
}

fail() { echo "$1"; cat "$scratch/said"; exit 1; }

expect_one_tile() {
  build_with_cap "$1" || fail "$1 doesn't build"
  "$scratch/main" 1 > "$scratch/said"
  printf '200 pages, 1 in view\n1920x1080 at 0,0\n' | diff - "$scratch/said"
}

expect_exit() {
  status=0
  "$scratch/main" "$1" > "$scratch/said" 2>&1 || status=$?
  [ "$status" = "$2" ] || fail "a budget of $1 exits with $status, and not $2"
}

# No check of a range can give its none to the rules.
for check in TileCap Length Pixels Size; do
  if build_with_cap "$check.of(budget)"; then fail "$check.of(budget) builds"; fi
  grep -q 'type-mismatch: .* may be none' "$scratch/said" || fail "$check.of(budget) has another error"
done

# A budget that isn't checked panics as the rules are built.
expect_one_tile budget
for budget in 0 -1; do
  expect_exit "$budget" 101
  grep -q 'Where at .*main.stet' "$scratch/said" || fail "a budget of $budget has another panic"
done

# Written as the README advises, it's the caller's to deal with.
expect_one_tile 'TileCap.of(budget) else return 3'
for budget in 0 -1; do expect_exit "$budget" 3; done

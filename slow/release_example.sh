#!/bin/sh
# Each of the README's examples is released from a project of its own, and prints what the README
# shows.
. slow/support/caller.sh

# Prints one of the README's blocks, given its language and its number among those.
readme_block() {
  awk -v fence='```'"$1" -v wanted="$2" '
    /^```/ { is_inside = $0 == fence && ++seen == wanted; next }
    is_inside
  ' "$package/README.md"
}

examples=$(grep -c '^```stet$' "$package/README.md")
for number in $(seq "$examples"); do
  echo "Releasing example $number"
  readme_block stet "$number" > src/main.stet
  stet release
  out/main > "$scratch/printed"
  readme_block text "$number" | diff - "$scratch/printed"
done

#!/bin/sh
# The README's example is released from a project of its own, and prints what the README shows.
. slow/support/caller.sh

readme_block() { sed -n '/^```'"$1"'$/,/^```$/p' "$package/README.md" | sed '1d;$d'; }

readme_block stet > src/main.stet
stet release
out/main > "$scratch/printed"
readme_block text | diff - "$scratch/printed"

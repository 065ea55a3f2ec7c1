# Read by a script that starts in the package's folder. It follows the README's steps to make a
# separate project that has added the package, and leaves the script in that project's folder.
set -eu

package=$PWD
scratch=$(mktemp -d)
trap 'rm -rf "$scratch"' EXIT

cd "$scratch"
stet new app tool empty
cd app
stet add "$package" ui/stage

#!/bin/sh
# Follows README.md from an empty folder, and checks that each example prints what it shows.
set -eu

package=$(pwd)
folder=$(mktemp -d)
trap 'rm -rf "$folder"' EXIT
mkdir "$folder/example"
cd "$folder/example"

# Prints one of the blocks in a language, counting from 1.
block() {
  awk -v fence="\`\`\`$1" -v wanted="$2" '
    /^```/ { is_inside = ($0 == fence && ++count == wanted); next }
    is_inside' "$package/README.md"
}

eval "$(block sh 1 | sed 's|PATH/TO/CONVEX|"$package"|')"
for number in $(seq "$(grep -c '^```stet' "$package/README.md")"); do
  block stet "$number" > src/main.stet
  stet run > "$folder/actual"
  block text "$number" | diff - "$folder/actual"
done

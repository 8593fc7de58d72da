#!/bin/sh
# Adds the package to a new project as README.md says, grants it nothing, and runs each of the
# README's examples there. It starts in the package's folder.
set -eu

package=$PWD
project=$(mktemp -d)
trap 'rm -rf "$project"' EXIT
cd "$project"
stet new . tool empty >/dev/null

# This fails if any of the package's code needs trust or a permission, even if no example calls it.
stet add "$package" local/onceperturn

for example in $(seq "$(grep -c '^```stet' "$package/README.md")"); do
  awk -v wanted="$example" '/^```/ { inside = /stet/ && ++count == wanted; next } inside' \
    "$package/README.md" >main.stet
  stet run main.stet
done >printed

diff - printed <<END
1x: cancelling, 0.000 left
2x: cancelling, 0.000 left
1.25 of 2
0.50 of 0.5
1.25 of 2
0.000 left after 100 turns
0.000 left after 3 turns
END

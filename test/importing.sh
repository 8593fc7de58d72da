#!/bin/sh
# Adds the package to a new project as README.md says, grants it nothing, and runs the first example
# there. It starts in the package's folder.
set -eu

package=$PWD
project=$(mktemp -d)
trap 'rm -rf "$project"' EXIT
cd "$project"
stet new . tool empty >/dev/null
stet add "$package" local/onceperturn

awk '/^```/ { inside = /stet/ && ++count == 1; next } inside' "$package/README.md" >main.stet
stet run main.stet >printed
printf '%s\n' '1x: cancelling, 0.000 left' '2x: cancelling, 0.000 left' | diff - printed

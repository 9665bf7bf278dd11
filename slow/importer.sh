#!/bin/sh
# Adds the package to a new program, and proves and runs the README's example there. An importer's
# `stet prove` can fail where the package's own passes, since it covers the package's code anew.
# Run it from the top of the project.
set -eu

package=$PWD
app=$(mktemp -d)
trap 'rm -rf "$app"' EXIT

stet new "$app" tool empty
cd "$app"
stet add "$package" voice/speakable
rm -f src/*.tests
sed -n '/^```stet$/,/^```$/p' "$package/README.md" | sed '1d;$d' > src/main.stet
stet prove
printed=$(stet run src/main.stet)
test "$printed" = "parse header
read_buf
1. writeIndex
2. rightIndex
entered: parseFooter
left: parseHTTPHeader_v2 writeHeader"

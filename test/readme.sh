#!/bin/sh
# Runs the code in README.md as one program, and checks that it prints what README.md shows.
set -eu

blocks() { awk -v fence='```'"$1" '$0 == "```" { inside = 0 } inside; $0 == fence { inside = 1 }' README.md; }

mkdir -p tmp

# Inside its own folder, the package goes by its bare name.
blocks stet | sed 's|^import forms/reflow |import reflow |' > tmp/readme.stet
stet run tmp/readme.stet > tmp/readme.out
blocks text | diff - tmp/readme.out

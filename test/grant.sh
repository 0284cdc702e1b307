#!/bin/sh
# A program that adds the package needs no grant until it takes a snapshot, and then it needs the
# one that README.md shows.
set -e
grant=$(grep '^  may use ' README.md)
work=$(mktemp -d)
trap 'rm -rf "$work"' EXIT

# Other scripts are writing to this folder's tmp/, so the package is added from a copy.
mkdir "$work/package" "$work/program"
cp -R package.stet shaderblocks.stet src "$work/package"
cd "$work/program"
stet new . tool empty
stet add ../package gfx/shaderblocks

# Writes a program that draws with the blocks that the argument gives.
write_main() {
  cat > src/main.stet <<END
import gfx/shaderblocks { Blocks, Layout }

fn main() {
  var layout = Layout.new()
  x = layout.add("x", :object, :float)
  var blocks = Blocks.with_room(layout, 64, materials: 2, objects: 4, alignment: 16)
  blocks.set_for(blocks.add(:object), x, [1])
  var chosen = $1
  Console.print("{chosen.draw().size} upload")
}
END
}

write_main 'blocks'
[ "$(stet run)" = '1 upload' ]

write_main 'blocks.snapshot()'
if stet check > ../report 2>&1; then echo "a snapshot needed no grant"; exit 1; fi
grep 'may use Random' ../report

# The package's entry is the last line of package.stet.
echo "$grant" >> package.stet
[ "$(stet run)" = '1 upload' ]

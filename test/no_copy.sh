#!/bin/sh
# A program that copies a Blocks mustn't compile, since the copy would be wrong about the device.
mkdir -p tmp
cat > tmp/copies.stet <<'END'
import shaderblocks { Blocks, Layout }

fn main() {
  var blocks = Blocks.new(Layout.new(), 64), saved = List<Blocks>()
  saved.push(blocks)
  Console.print("{saved.size} saved, {blocks.draw().size} uploads")
}
END

report=$(stet check tmp/copies.stet 2>&1)
rm tmp/copies.stet
echo "$report"
echo "$report" | grep -q use-after-move

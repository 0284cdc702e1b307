#!/bin/sh
# README.md's examples have to show a redo, and make just the uploads that their comments give.
set -e
mkdir -p tmp
trap 'rm -f tmp/readme.stet tmp/readme.shown tmp/readme.made' EXIT

# Each later example carries on inside the first one's `main`, so that one's last brace is moved.
awk '
  /^```stet/ { examples++; inside = 1; next }
  /^```/     { if (inside && examples > 1) print last; inside = 0; held = 0 }
  inside     { if (held) print last; last = $0; held = 1 }
  END        { print "}" }
' README.md | sed 's|^import gfx/|import |' > tmp/readme.stet

uploads='[a-z]*: [0-9]* bytes at [0-9]*'
grep -o "$uploads" tmp/readme.stet > tmp/readme.shown
stet run tmp/readme.stet | grep -o "$uploads" > tmp/readme.made
diff tmp/readme.shown tmp/readme.made

grep -q '// Redo' tmp/readme.stet || { echo "README.md shows no redo"; exit 1; }

#!/bin/sh
# Adds the package to a new program, as a user would, and releases the README's examples there.
set -eu

package=$PWD
work=$(mktemp -d)
trap 'rm -rf "$work"' EXIT

# Prints the README's nth block of code.
block() { awk -v n="$1" '/^```/ { fences++; next } fences == 2 * n - 1' "$package/README.md"; }

cd "$work"
stet new app tool empty
cd app
stet add "$package" acme/landmarks > added.txt 2>&1
cat added.txt

# The user is told of the one panic that the README mentions, and of no guards.
grep -q 'has 1 call of `panic`\.' added.txt
if grep -q 'unproved guard' added.txt; then exit 1; fi

block 1 > src/main.stet
stet release > released.txt 2>&1
cat released.txt

# Their release doesn't have to prove the package's claims, which takes many seconds.
if grep -q 'claims which prove a guard' released.txt; then exit 1; fi

out/main > printed.txt
block 2 | diff - printed.txt

block 3 | sed 's/{ whole_units }/{ Cover, whole_units }/' > src/main.stet
cat >> src/main.stet <<'END'

fn main() {
  var cover = Cover<Point>.new(1, millimeters_apart)
  _ = cover.add(Point { x: 0.0, y: 0.0 })
  _ = cover.add(Point { x: 3.0, y: 4.0 })
  Console.print("{cover.radius}")
}
END

stet release
test "$(out/main)" = 5001

block 4 > src/main.stet
stet release
out/main > printed.txt
block 5 | diff - printed.txt

block 6 > src/main.stet
stet release > released.txt 2>&1
cat released.txt
if grep -q 'claims which prove a guard' released.txt; then exit 1; fi
out/main > printed.txt
block 7 | diff - printed.txt

#!/bin/sh
# Counts the real calls of a distance function. The claims on costs only count calls of `measure`,
# so they would miss one that went around it. A test can't count a function's calls, but `trace` can.
set -eu

package=$PWD
work=$(mktemp -d)
trap 'rm -rf "$work"' EXIT

cd "$work"
stet new app tool empty
cd app
stet add "$package" acme/landmarks

cat > src/main.stet <<'END'
import acme/landmarks { Cover }

fn apart(a: Int, b: Int) -> Int {
  trace("measured")
  (a - b).abs()
}

fn main() {
  var cover = Cover<Int>.new(10, apart)

  // The last two are the closest, so the growth merges nothing until the end, which costs the most.
  for item in [0, 10, 20, 30, 40, 50, 60, 70, 80, 90, 90, 91] {
    Log.line("{cover.add(item).number}")
  }
}
END

stet build src/main.stet --dev -o counting
./counting > log.txt 2>&1
costs=$(awk '/measured/ { calls++; next } { printf "%d ", calls; calls = 0 }' log.txt)
echo "distances for each item: $costs"

# Ten items are kept and one is covered. The last costs limit + 1, and for its growth limit squared
# and one for the merge.
test "$costs" = "1 2 3 4 5 6 7 8 9 10 10 112 "

#!/bin/sh
# Counts the real calls of a distance function. The claims on costs only count calls of `measure`,
# so they would miss one that went around it. A test can't count a function's calls, but `trace` can.
set -eu

package=$PWD
work=$(mktemp -d)
trap 'rm -rf "$work"' EXIT

cd "$work"
stet new app tool empty
cd app
stet add "$package" acme/landmarks

cat > src/main.stet <<'END'
import acme/landmarks { Cover }

fn apart(a: Int, b: Int) -> Int {
  trace("measured")
  (a - b).abs()
}

fn main() {
  var cover = Cover<Int>.new(10, apart)

  // The last two are the closest, so the growth merges nothing until the end, which costs the most.
  for item in [0, 10, 20, 30, 40, 50, 60, 70, 80, 90, 90, 91] {
    Log.line("{cover.add(item).number}")
  }

  var small = Cover<Int>.new(3, apart)
  for item in [0, 6, 7, 100, 104] { _ = small.add(item) }
  Log.line("filled")
  for (departing, heir) in [(3, 1), (4, 1), (2, 1)] {
    _ = small.merge(departing, heir) catch _ {}
    Log.line("asked")
  }
}
END

stet build src/main.stet --dev -o counting
./counting > log.txt 2>&1

# Prints how many distances came before each line that matches.
costs_of() { awk "/measured/ { calls++; next } /$1/ { printf \"%d \", calls } { calls = 0 }" log.txt; }

costs=$(costs_of '^[0-9]+$')
echo "distances for each item: $costs"

# Ten items are kept and one is covered. The last costs limit + 1, and for its growth limit squared
# and one for the merge.
test "$costs" = "1 2 3 4 5 6 7 8 9 10 10 112 "

# A merge costs nothing if a number is wrong, one if the two are too far apart, and two if it's made.
costs=$(costs_of asked)
echo "distances for each merge: $costs"
test "$costs" = "0 1 2 "

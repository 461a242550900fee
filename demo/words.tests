import random

fn lines_apart(a: Str, b: Str) -> Int { words_changed(Message(a), Message(b)) }

test lines_apart {
  "", ""                             => 0
  "", "disk full"                    => 2
  "disk  full", "disk full"          => 0
  "ann signed in", "bo signed in"    => 1
  "ann signed in", "signed in again" => 2
  "the disk is full", "disk full"    => 2
}

type Color = red | green | blue

fn message(words: [Color]) -> Message { Message(words.map(word => word.name).join(" ")) }

test "changed words are a distance" (a: [Color], b: [Color], c: [Color]) {
  (first, second, third) = (message(a), message(b), message(c))
  expect words_changed(first, second) == words_changed(second, first)
  expect words_changed(first, third) <= words_changed(first, second) + words_changed(second, third)
}

// Fills in the cost from every start of one message to every start of the other.
fn changes_by_full_table(source: [Int], target: [Int]) -> Int {
  var costs = List.filled_by(source.size + 1, i => List.filled_by(target.size + 1, j => i + j))
  for i, word in source {
    for j, wanted in target {
      replacing = costs[i][j] + if word == wanted { 0 } else { 1 }
      costs[i + 1][j + 1] = min(replacing, min(costs[i][j + 1], costs[i + 1][j]) + 1)
    }
  }

  costs[source.size][target.size]
}

fn expect_as_full_table(source: [Int], target: [Int]) {
  texts = [source, target].map(words => words.map(word => "{word}").join(" "))
  changes = changes_by_full_table(source, target)
  expect lines_apart(texts[0], texts[1]) == changes
  expect lines_apart(texts[1], texts[0]) == changes
}

type RunSize = Int where 0 <= it <= 70

// The shared words drift as far as the runs around them differ, which can be past the first tries.
test "changed words agree with a full table, however far the words drift" (
  seed: u64,
  sizes: [RunSize; 5],
  has_few_words: Bool,
) {
  var rng = random.new(seed)
  runs =
    sizes.map(size => List.filled_by(size, _ => rng.below(if has_few_words { 3 } else { 999 })))
  expect_as_full_table(runs[0] + runs[1] + runs[2], runs[3] + runs[1] + runs[4])
}

// The shared words come in clumps, often at an end, where keeping one leaves no room to replace
// its neighbors.
test "changed words agree with a full table between a short line and a long one" (seed: u64) {
  var rng = random.new(seed)
  for _ in 0..10 {
    kinds = 1 + rng.below(12)
    short = List.filled_by(rng.below(25), _ => rng.below(kinds + 2))
    var long = List.filled(max_short_words + rng.below(40), -1)
    for _ in 0..rng.below(8) {
      start = rng.below(long.size + 10) - 10
      for at in max(start, 0)..min(start + rng.below(20), long.size) { long[at] = rng.below(kinds) }
    }

    expect_as_full_table(short, long)
  }
}

test "a line of 10,000 words has exact distances to short ones" {
  long = List.filled_by(10_000, n => "{n + 1}").join(" ")
  for (short, changes) in [
    ("5 3 7 x", 9_998),
    ("5 x 6", 9_999),
    ("10000 1", 10_000),
    ("", 10_000),
  ] {
    expect lines_apart(long, short) == changes
    expect lines_apart(short, long) == changes
  }
}

test "words that have the same hash are still different" {
  (one, other) = ("user33130", "user131969")
  expect Message(one).words[0].hash == Message(other).words[0].hash
  expect lines_apart(one, other) == 1
  expect lines_apart(one, "{other} ".repeat(100)) == 100
  expect lines_apart(one, "{other} ".repeat(99) + one) == 99
}

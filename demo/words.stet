// The messages demo's distance: how many words have to be changed to turn one line into another.
// It's counted in two ways, which give the same answer, so that long lines stay quick.
import xxh

// The hash comes first, so that it settles most comparisons.
pub data Word { hash: u32, bytes: List<u8> }

// A line is split only once, since a landmark is measured against every later message.
pub data Message {
  line: List<u8>,
  words: Frozen<List<Word>>,  // These are shared, since a growth copies each landmark a few times.
  index: List<Int>?,  // If it's long, its words' positions, sorted by hash and then by position.
}

// Up to here, reading through a message's words is about as quick as looking words up in it.
const max_short_words = 64

// Looking words up only pays in a message that has at least this many times as many as the other.
const min_lookup_ratio = 4

pub fn Message.new(line: [u8]) -> Message {
  claim result.line == line and result.words.map(word => word.bytes) == line.words().remaining()

  words = Frozen.of(line.words().map(bytes => Word { hash: xxh.xxh32(bytes), bytes }))
  if words.size <= max_short_words { return Message { line, words, index: none } }

  var index = List.filled_by(words.size, at => at)
  index.sort_by_int(at => words[at].hash)
  Message { line, words, index }
}

// The fewest words that have to be added, removed or replaced to turn one message into the other.
pub fn words_changed(a: Message, b: Message) -> Int {
  claim if result == 0 { a.words == b.words }
  claim if share_no_word(a.words, b.words) { result >= max(a.words.size, b.words.size) }

  changes_by_lookup(a.words, b)
    else changes_by_lookup(b.words, a)
    else changes_by_table(a.words, b.words)
}

// The work grows with the square of the short message's length, and hardly with the long one's.
// Returns none unless `long` is long enough for that to pay.
//
// Removing every word of `short` and adding every word of `long` would do. Pairing their words off,
// in order, saves some of those changes: one for a word that's replaced, and two for one that's
// kept. So "a b" to "x a y z" takes 2 + 4 changes, less 2 for keeping a and 1 for replacing b.
fn changes_by_lookup(short: [Word], long: Message) -> Int? {
  claim if result == 0 { short == long.words }
  claim if result is some(changes) and share_no_word(short, long.words) {
    changes >= long.words.size >= short.size
  }

  index = try long.index
  if long.words.size < min_lookup_ratio * short.size { return none }

  // Entry n is the shortest prefix of `long` in which the words read so far can save n changes. The
  // shortest is the best, since it leaves the most for the later words to pair with.
  impossible = long.words.size + 1
  var shortest_prefix = List.filled(2 * short.size + 1, impossible)
  shortest_prefix[0] = 0
  for words_read, word in short {
    // With no word to keep, each saves at most one change.
    invariant if share_no_word(short, long.words) {
      every more in words_read + 1..shortest_prefix.size { shortest_prefix[more] == impossible }
    }

    start = index.partition_point(at => long.words[at].hash < word.hash)
    end = index.partition_point(at => long.words[at].hash <= word.hash)
    same_hash = index[start..end]

    // This goes downward, so that a word never builds on its own saving.
    for saving in reverse 0..2 * words_read + 1 {
      invariant if share_no_word(short, long.words) {
        every more in words_read + 1..shortest_prefix.size {
          shortest_prefix[more] == impossible or (more == words_read + 1 and saving < more)
        }
      }

      // The word is replaced by the first one after the prefix, or kept at its next place there.
      prefix = shortest_prefix[saving]
      shortest_prefix[saving + 1] = min(shortest_prefix[saving + 1], prefix + 1)
      after_prefix = same_hash[same_hash.partition_point(at => at < prefix)..]
      if after_prefix.first_where(at => long.words[at] == word) is some(kept_at) {
        shortest_prefix[saving + 2] = min(shortest_prefix[saving + 2], kept_at + 1)
      }
    }
  }

  best_saving = shortest_prefix.find_last_where(prefix => prefix < impossible) else never
  short.size + long.words.size - best_saving
}

// The work grows with their length times the answer, so long messages are quick if they're similar.
fn changes_by_table(source: [Word], target: [Word]) -> Int {
  claim if result == 0 { source == target }
  claim if share_no_word(source, target) { result >= max(source.size, target.size) }

  // Most messages are short enough for the first try to consider every way.
  var drift = (source.size - target.size).abs() + 16
  loop {
    // A way that drifts farther takes more than `drift` changes, so it couldn't beat this one.
    changes = changes_within(source, target, drift)
    if changes <= drift { return changes }
    drift *= 2
  }
}

// The cost of a way to turn `source` into `target`, which is at least as good as any that keeps
// each word within `drift` places of where it was.
fn changes_within(source: [Word], target: [Word], drift: Int) -> Int {
  require drift >= (source.size - target.size).abs()

  claim if result == 0 { source == target }
  claim if share_no_word(source, target) { result >= max(source.size, target.size) }

  // Entry n is the cost of turning the words that have been read into the target's first n.
  var costs = List.filled_by(target.size + 1, n => n)
  for words_read, word in source {
    first = max(words_read - drift, 0)
    var diagonal = costs[first]
    costs[first] = words_read + 1
    for at in first..min(words_read + drift + 1, target.size) {
      // The entries up to `at` have taken in this word, and the others haven't yet.
      invariant is_zero_only_if_same(diagonal, source, words_read, target, at)
      invariant every n in first..costs.size {
        is_zero_only_if_same(costs[n], source, words_read + if n <= at { 1 } else { 0 }, target, n)
      }

      // With no word to keep, every word of the longer side costs a change.
      invariant if share_no_word(source, target) {
        diagonal >= max(words_read, at) and every n in first..costs.size {
          costs[n] >= max(words_read + if n <= at { 1 } else { 0 }, n)
        }
      }

      replacing = diagonal + if word == target[at] { 0 } else { 1 }
      diagonal = costs[at + 1]
      costs[at + 1] = min(replacing, min(costs[at], diagonal) + 1)
    }
  }

  costs[target.size]
}

pub spec fn share_no_word(a: [Word], b: [Word]) -> Bool {
  every one in a {
    every other in b { one != other }
  }
}

// Whether this cost of turning the source's first `from` words into the target's first `to` is more
// than 0, or is 0 and those words are the same.
spec fn is_zero_only_if_same(
  cost: Int,
  source: [Word],
  from: Int,
  target: [Word],
  to: Int,
) -> Bool {
  cost > 0
    or (cost == 0 and from == to and every at in 0..from { source.get(at) == target.get(at) })
}

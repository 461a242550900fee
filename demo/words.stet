// The messages demo's distance: how many words have to be changed to turn one line into another.
// It's counted in two ways, which give the same answer, so that long lines stay quick.
import xxh

// The hash comes first, so that it settles most comparisons.
pub data Word { hash: u32, bytes: List<u8> }

// A line is split only once, since a landmark is measured against every later message.
pub data Message {
  line: List<u8>,
  words: Frozen<List<Word>>,  // These are shared, since a growth copies each landmark a few times.
  index: List<Int>?,  // If it's long, its words' positions, sorted by hash and then by position.
}

// Up to here, reading through a message's words is about as quick as looking words up in it.
const max_short_words = 64

pub fn Message.new(line: [u8]) -> Message {
  claim result.line == line and result.words.map(word => word.bytes) == line.words().remaining()

  words = Frozen.of(line.words().map(bytes => Word { hash: xxh.xxh32(bytes), bytes }))
  if words.size <= max_short_words { return Message { line, words, index: none } }

  var index = List.filled_by(words.size, at => at)
  index.sort_by_int(at => words[at].hash)
  Message { line, words, index }
}

// The fewest words that have to be added, removed or replaced to turn one message into the other.
pub fn words_changed(a: Message, b: Message) -> Int {
  claim if result == 0 { a.words == b.words }
  claim if share_no_word(a.words, b.words) { result >= max(a.words.size, b.words.size) }

  changes_by_lookup(a.words, b)
    else changes_by_lookup(b.words, a)
    else changes_by_table(a.words, b.words)
}

// The work grows with the square of the short message's length, and hardly with the long one's.
// Returns none unless `long` is long enough for that to pay.
fn changes_by_lookup(short: [Word], long: Message) -> Int? {
  claim if result == 0 { short == long.words }
  claim if result is some(changes) and share_no_word(short, long.words) {
    changes >= long.words.size >= short.size
  }

  index = try long.index
  if long.words.size < 4 * short.size { return none }

  // Removing every word and adding every other would do. Replacing a word saves one of those
  // changes, and keeping one saves two. Entry n is how many of the long message's first words it
  // takes to save n changes with the words that have been read.
  too_many = long.words.size + 1
  var needed = List.filled(2 * short.size + 1, too_many)
  needed[0] = 0
  for words_read, word in short {
    invariant if share_no_word(short, long.words) {
      every more in words_read + 1..needed.size { needed[more] == too_many }
    }

    start = index.partition_point(at => long.words[at].hash < word.hash)
    end = index.partition_point(at => long.words[at].hash <= word.hash)
    same_hash = index[start..end]
    for saved in reverse 0..2 * words_read + 1 {
      invariant if share_no_word(short, long.words) {
        every more in words_read + 1..needed.size {
          needed[more] == too_many or (more == words_read + 1 and saved < more)
        }
      }

      used = needed[saved]
      needed[saved + 1] = min(needed[saved + 1], used + 1)
      unused = same_hash[same_hash.partition_point(at => at < used)..]
      if unused.first_where(at => long.words[at] == word) is some(next) {
        needed[saved + 2] = min(needed[saved + 2], next + 1)
      }
    }
  }

  most_saved = needed.find_last_where(used => used < too_many) else never
  short.size + long.words.size - most_saved
}

// The work grows with their length times the answer, so long messages are quick if they're similar.
fn changes_by_table(source: [Word], target: [Word]) -> Int {
  claim if result == 0 { source == target }
  claim if share_no_word(source, target) { result >= max(source.size, target.size) }

  // Most messages are short enough for the first try to consider every way.
  var drift = (source.size - target.size).abs() + 16
  loop {
    // A way that drifts farther takes more than `drift` changes, so it couldn't beat this one.
    changes = changes_within(source, target, drift)
    if changes <= drift { return changes }
    drift *= 2
  }
}

// The cost of a way to turn `source` into `target`, which is at least as good as any that keeps
// each word within `drift` places of where it was.
fn changes_within(source: [Word], target: [Word], drift: Int) -> Int {
  require drift >= (source.size - target.size).abs()

  claim if result == 0 { source == target }
  claim if share_no_word(source, target) { result >= max(source.size, target.size) }

  // Entry n is the cost of turning the words that have been read into the target's first n.
  var costs = List.filled_by(target.size + 1, n => n)
  for words_read, word in source {
    first = max(words_read - drift, 0)
    var diagonal = costs[first]
    costs[first] = words_read + 1
    for at in first..min(words_read + drift + 1, target.size) {
      invariant is_high_enough(diagonal, source, words_read, target, at)
      invariant every n in first..costs.size {
        is_high_enough(
          costs[n],
          source,
          if n <= at { words_read + 1 } else { words_read },
          target,
          n,
        )
      }

      replacing = diagonal + if word == target[at] { 0 } else { 1 }
      diagonal = costs[at + 1]
      costs[at + 1] = min(replacing, min(costs[at], diagonal) + 1)
    }
  }

  costs[target.size]
}

pub spec fn share_no_word(a: [Word], b: [Word]) -> Bool {
  every one in a {
    every other in b { one != other }
  }
}

// Whether this cost of turning the source's first `from` words into the target's first `to` is 0
// only if they're the same, and counts every word of the longer if the messages share none.
spec fn is_high_enough(cost: Int, source: [Word], from: Int, target: [Word], to: Int) -> Bool {
  cost >= 0
    and (cost > 0 or (from == to and every at in 0..from { source.get(at) == target.get(at) }))
    and (cost >= max(from, to) or not share_no_word(source, target))
}

// Reads messages from standard input, one on each line, and prints at most eight that represent
// them all. Two messages are as far apart as the number of words that have to be changed.
// A log needn't be UTF-8, so messages stay as bytes until they're printed.
import io
import landmarks { Cover, Landmark }
import printf
import xxh

// The hash comes first, so that it settles most comparisons.
data Word { hash: u32, bytes: List<u8> }

// A line is split only once, since a landmark is measured against every later message.
data Message {
  line: List<u8>,
  words: Frozen<List<Word>>,  // These are shared, since a growth copies each landmark a few times.
  index: List<Int>?,  // If it's long, its words' positions, sorted by hash and then by position.
}

// Up to here, reading through a message's words is about as quick as looking words up in it.
const max_short_words = 64

fn Message.new(line: [u8]) -> Message {
  claim result.line == line and result.words.map(word => word.bytes) == line.words().remaining()

  words = Frozen.of(line.words().map(bytes => Word { hash: xxh.xxh32(bytes), bytes }))
  if words.size <= max_short_words { return Message { line, words, index: none } }

  var index = List.filled_by(words.size, at => at)
  index.sort_by_int(at => words[at].hash)
  Message { line, words, index }
}

// The fewest words that have to be added, removed or replaced to turn one message into the other.
fn words_changed(a: Message, b: Message) -> Int {
  claim if result == 0 { a.words == b.words }
  claim if share_no_word(a.words, b.words) { result >= max(a.words.size, b.words.size) }

  changes_by_lookup(a.words, b)
    else changes_by_lookup(b.words, a)
    else changes_by_table(a.words, b.words)
}

// The work grows with the square of the short message's length, and hardly with the long one's.
// Returns none unless `long` is long enough for that to pay.
fn changes_by_lookup(short: [Word], long: Message) -> Int? {
  claim if result == 0 { short == long.words }
  claim if result is some(changes) and share_no_word(short, long.words) {
    changes >= long.words.size >= short.size
  }

  index = try long.index
  if long.words.size < 4 * short.size { return none }

  // Removing every word and adding every other would do. Replacing a word saves one of those
  // changes, and keeping one saves two. Entry n is how many of the long message's first words it
  // takes to save n changes with the words that have been read.
  too_many = long.words.size + 1
  var needed = List.filled(2 * short.size + 1, too_many)
  needed[0] = 0
  for words_read, word in short {
    invariant if share_no_word(short, long.words) {
      every more in words_read + 1..needed.size { needed[more] == too_many }
    }

    start = index.partition_point(at => long.words[at].hash < word.hash)
    end = index.partition_point(at => long.words[at].hash <= word.hash)
    same_hash = index[start..end]
    for saved in reverse 0..2 * words_read + 1 {
      invariant if share_no_word(short, long.words) {
        every more in words_read + 1..needed.size {
          needed[more] == too_many or (more == words_read + 1 and saved < more)
        }
      }

      used = needed[saved]
      needed[saved + 1] = min(needed[saved + 1], used + 1)
      unused = same_hash[same_hash.partition_point(at => at < used)..]
      if unused.first_where(at => long.words[at] == word) is some(next) {
        needed[saved + 2] = min(needed[saved + 2], next + 1)
      }
    }
  }

  most_saved = needed.find_last_where(used => used < too_many) else never
  short.size + long.words.size - most_saved
}

// The work grows with their length times the answer, so long messages are quick if they're similar.
fn changes_by_table(source: [Word], target: [Word]) -> Int {
  claim if result == 0 { source == target }
  claim if share_no_word(source, target) { result >= max(source.size, target.size) }

  // Most messages are short enough for the first try to consider every way.
  var drift = (source.size - target.size).abs() + 16
  loop {
    // A way that drifts farther takes more than `drift` changes, so it couldn't beat this one.
    changes = changes_within(source, target, drift)
    if changes <= drift { return changes }
    drift *= 2
  }
}

// The cost of a way to turn `source` into `target`, which is at least as good as any that keeps
// each word within `drift` places of where it was.
fn changes_within(source: [Word], target: [Word], drift: Int) -> Int {
  require drift >= (source.size - target.size).abs()

  claim if result == 0 { source == target }
  claim if share_no_word(source, target) { result >= max(source.size, target.size) }

  // Entry n is the cost of turning the words that have been read into the target's first n.
  var costs = List.filled_by(target.size + 1, n => n)
  for words_read, word in source {
    first = max(words_read - drift, 0)
    var diagonal = costs[first]
    costs[first] = words_read + 1
    for at in first..min(words_read + drift + 1, target.size) {
      invariant is_high_enough(diagonal, source, words_read, target, at)
      invariant every n in first..costs.size {
        is_high_enough(
          costs[n],
          source,
          if n <= at { words_read + 1 } else { words_read },
          target,
          n,
        )
      }

      replacing = diagonal + if word == target[at] { 0 } else { 1 }
      diagonal = costs[at + 1]
      costs[at + 1] = min(replacing, min(costs[at], diagonal) + 1)
    }
  }

  costs[target.size]
}

spec fn share_no_word(a: [Word], b: [Word]) -> Bool {
  every one in a {
    every other in b { one != other }
  }
}

// Whether this cost of turning the source's first `from` words into the target's first `to` is 0
// only if they're the same, and counts every word of the longer if the messages share none.
spec fn is_high_enough(cost: Int, source: [Word], from: Int, target: [Word], to: Int) -> Bool {
  cost >= 0
    and (cost > 0 or (from == to and every at in 0..from { source.get(at) == target.get(at) }))
    and (cost >= max(from, to) or not share_no_word(source, target))
}

fn in_words(distance: Int) -> Text { distance.with_noun("word", "words") }

// Makes a line safe for a terminal, and shows each byte that isn't valid UTF-8 in the form \xFC.
fn printable(line: [u8]) -> Text {
  var shown = "", rest = line
  loop {
    end = rest.find_invalid_utf8() else rest.size
    shown.add(printf.replace_control_chars(rest[..end].utf8() else never))
    invalid = rest.get(end) else return shown
    shown.add("\\x{Int(invalid).hex(2).upper_ascii()}")
    rest = rest[end + 1..]
  }
}

// Two messages that share no word are as far apart as the longer one has words.
fn may_hide_other_kinds(landmark: Landmark<Message>) -> Bool {
  landmark.reach > 0 and landmark.reach >= landmark.item.words.size
}

// Any message within the reach of a landmark that has no warning shares a word with it, unless both
// are blank.
pub proof fn nothing_is_hidden_silently(landmark: Landmark<Message>, message: Message) {
  require not may_hide_other_kinds(landmark)
  require words_changed(message, landmark.item) <= landmark.reach

  claim not share_no_word(message.words, landmark.item.words)
    or (message.words.is_empty() and landmark.item.words.is_empty())
}

fn describe(landmark: Landmark<Message>) -> List<Text> {
  count = landmark.count.with_commas().pad_start(9)
  var detail = "           reach {in_words(landmark.reach)}"
  if landmark.reach != 0 {
    example = printable(landmark.farthest.item.line)
    detail.add(", farthest example {in_words(landmark.farthest.distance)} away: {example}")
  }

  var lines: List<Text> = ["{count}  {printable(landmark.item.line)}", detail]
  if may_hide_other_kinds(landmark) {
    lines.push("           may stand for messages that share no word with it")
  }

  lines
}

fn report(cover: Cover<Message>) -> List<Text> {
  var lines = cover.landmarks.flat_map(describe)
  lines.push("Every message is within {in_words(cover.radius)} of one of those.")
  lines.push("No {cover.limit} messages could do better than {cover.lower_bound()}.")
  lines
}

fn main() {
  var cover = Cover<Message>.new(8, words_changed)
  io.each_stdin_line(line => _ = cover.add(Message(line)))
  for line in report(cover) { Console.print(line) }
}

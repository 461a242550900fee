// Reads messages from standard input, one on each line, and prints at most eight that represent
// them all. Two messages are as far apart as the number of words that have to be changed.
// A log needn't be UTF-8, so messages stay as bytes until they're printed.
import io
import landmarks { Cover, Landmark }
import printf
import xxh

// The hash comes first, so that it settles most comparisons.
data Word { hash: u32, bytes: List<u8> }

// A line is split only once, since a landmark is measured against every later message.
data Message {
  line: List<u8>,
  words: List<Word>,
  index: List<Int>?,  // If it's long, its words' positions, sorted by hash and then by position.
}

// Up to here, reading through a message's words is about as quick as looking words up in it.
const max_short_words = 64

fn Message.new(line: [u8]) -> Message {
  words = line.words().map(bytes => Word { hash: xxh.xxh32(bytes), bytes })
  if words.size <= max_short_words { return Message { line, words, index: none } }

  var index = List.filled_by(words.size, at => at)
  index.sort_by_int(at => words[at].hash)
  Message { line, words, index }
}

// The fewest words that have to be added, removed or replaced to turn one message into the other.
fn words_changed(a: Message, b: Message) -> Int {
  changes_by_lookup(a.words, b)
    else changes_by_lookup(b.words, a)
    else changes_by_table(a.words, b.words)
}

// The work grows with the square of the short message's length, and hardly with the long one's.
// Returns none unless `long` is long enough for that to pay.
fn changes_by_lookup(short: [Word], long: Message) -> Int? {
  index = try long.index
  if long.words.size < 4 * short.size { return none }

  // Removing every word and adding every other would do. Replacing a word saves one of those
  // changes, and keeping one saves two. Entry n is how many of the long message's first words it
  // takes to save n changes with the words that have been read.
  too_many = long.words.size + 1
  var needed = List.filled(2 * short.size + 1, too_many)
  needed[0] = 0
  for words_read, word in short {
    start = index.partition_point(at => long.words[at].hash < word.hash)
    end = index.partition_point(at => long.words[at].hash <= word.hash)
    same_hash = index[start..end]
    for saved in reverse 0..2 * words_read + 1 {
      used = needed[saved]
      needed[saved + 1] = min(needed[saved + 1], used + 1)
      unused = same_hash[same_hash.partition_point(at => at < used)..]
      if unused.first_where(at => long.words[at] == word) is some(next) {
        needed[saved + 2] = min(needed[saved + 2], next + 1)
      }
    }
  }

  most_saved = needed.find_last_where(used => used < too_many) else never
  short.size + long.words.size - most_saved
}

// The work grows with their length times the answer, so long messages are quick if they're similar.
fn changes_by_table(source: [Word], target: [Word]) -> Int {
  // Most messages are short enough for the first try to consider every way.
  var drift = (source.size - target.size).abs() + 16
  loop {
    // A way that drifts farther takes more than `drift` changes, so it couldn't beat this one.
    changes = changes_within(source, target, drift)
    if changes <= drift { return changes }
    drift *= 2
  }
}

// The cost of a way to turn `source` into `target`, which is at least as good as any that keeps
// each word within `drift` places of where it was.
fn changes_within(source: [Word], target: [Word], drift: Int) -> Int {
  require drift >= (source.size - target.size).abs()

  // Entry n is the cost of turning the words that have been read into the target's first n.
  var costs = List.filled_by(target.size + 1, n => n)
  for words_read, word in source {
    first = max(words_read - drift, 0)
    var diagonal = costs[first]
    costs[first] = words_read + 1
    for at in first..min(words_read + drift + 1, target.size) {
      replacing = diagonal + if word == target[at] { 0 } else { 1 }
      diagonal = costs[at + 1]
      costs[at + 1] = min(replacing, min(costs[at], diagonal) + 1)
    }
  }

  costs[target.size]
}

fn in_words(distance: Int) -> Text { distance.with_noun("word", "words") }

// Makes a line safe for a terminal, and shows each byte that isn't valid UTF-8 in the form \xFC.
fn printable(line: [u8]) -> Text {
  var shown = "", rest = line
  loop {
    end = rest.find_invalid_utf8() else rest.size
    shown.add(printf.replace_control_chars(rest[..end].utf8() else never))
    invalid = rest.get(end) else return shown
    shown.add("\\x{Int(invalid).hex(2).upper_ascii()}")
    rest = rest[end + 1..]
  }
}

// Two messages that share no word are as far apart as the longer one has words.
fn may_hide_other_kinds(landmark: Landmark<Message>) -> Bool {
  landmark.reach > 0 and landmark.reach >= landmark.item.words.size
}

fn describe(landmark: Landmark<Message>) -> List<Text> {
  count = landmark.count.with_commas().pad_start(9)
  var detail = "           reach {in_words(landmark.reach)}"
  if landmark.reach != 0 {
    example = printable(landmark.farthest.item.line)
    detail.add(", farthest example {in_words(landmark.farthest.distance)} away: {example}")
  }

  var lines: List<Text> = ["{count}  {printable(landmark.item.line)}", detail]
  if may_hide_other_kinds(landmark) {
    lines.push("           may stand for messages that share no word with it")
  }

  lines
}

fn report(cover: Cover<Message>) -> List<Text> {
  var lines = cover.landmarks.flat_map(describe)
  lines.push("Every message is within {in_words(cover.radius)} of one of those.")
  lines.push("No {cover.limit} messages could do better than {cover.lower_bound()}.")
  lines
}

fn main() {
  var cover = Cover<Message>.new(8, words_changed)
  io.each_stdin_line(line => _ = cover.add(Message(line)))
  for line in report(cover) { Console.print(line) }
}

// Reads messages from standard input, one on each line, and prints at most eight that represent
// them all. Two messages are as far apart as the number of words that have to be changed.
// A log needn't be UTF-8, so messages stay as bytes until they're printed.
import io
import landmarks { Cover, Landmark }
import printf

// The fewest words that have to be added, removed or replaced to turn one message into the other.
// The work grows with their length times the answer, so long messages are quick if they're similar.
fn words_changed(a: List<u8>, b: List<u8>) -> Int {
  source = a.words().list()
  target = b.words().list()

  // Most messages are short enough for the first try to consider every way.
  var drift = (source.size - target.size).abs() + 16
  loop {
    // A way that drifts farther takes more than `drift` changes, so it couldn't beat this one.
    changes = changes_within(source, target, drift)
    if changes <= drift { return changes }
    drift *= 2
  }
}

// The cost of a way to turn `source` into `target`, which is at least as good as any that keeps
// each word within `drift` places of where it was.
fn changes_within(source: [[u8]], target: [[u8]], drift: Int) -> Int {
  require drift >= (source.size - target.size).abs()

  // Entry n is the cost of turning the words that have been read into the target's first n.
  var costs = List.filled_by(target.size + 1, n => n)
  for words_read, word in source {
    first = max(words_read - drift, 0)
    var diagonal = costs[first]
    costs[first] = words_read + 1
    for at in first..min(words_read + drift + 1, target.size) {
      replacing = diagonal + if word == target[at] { 0 } else { 1 }
      diagonal = costs[at + 1]
      costs[at + 1] = min(replacing, min(costs[at], diagonal) + 1)
    }
  }

  costs[target.size]
}

fn in_words(distance: Int) -> Text { distance.with_noun("word", "words") }

// Makes a line safe for a terminal, and shows each byte that isn't valid UTF-8 in the form \xFC.
fn printable(line: [u8]) -> Text {
  var shown = "", rest = line
  loop {
    end = rest.find_invalid_utf8() else rest.size
    shown.add(printf.replace_control_chars(rest[..end].utf8() else never))
    invalid = rest.get(end) else return shown
    shown.add("\\x{Int(invalid).hex(2).upper_ascii()}")
    rest = rest[end + 1..]
  }
}

// Two messages that share no word are as far apart as the longer one has words.
fn may_hide_other_kinds(landmark: Landmark<List<u8>>) -> Bool {
  landmark.reach > 0 and landmark.reach >= landmark.item.words().count()
}

fn describe(landmark: Landmark<List<u8>>) -> List<Text> {
  count = landmark.count.with_commas().pad_start(9)
  var detail = "           reach {in_words(landmark.reach)}"
  if landmark.reach != 0 {
    example = printable(landmark.farthest.item)
    detail.add(", farthest example {in_words(landmark.farthest.distance)} away: {example}")
  }

  var lines: List<Text> = ["{count}  {printable(landmark.item)}", detail]
  if may_hide_other_kinds(landmark) {
    lines.push("           may stand for messages that share no word with it")
  }

  lines
}

fn report(cover: Cover<List<u8>>) -> List<Text> {
  var lines = cover.landmarks.flat_map(describe)
  lines.push("Every message is within {in_words(cover.radius)} of one of those.")
  lines.push("No {cover.limit} messages could do better than {cover.lower_bound()}.")
  lines
}

fn main() {
  var cover = Cover<List<u8>>.new(8, words_changed)
  io.each_stdin_line(line => _ = cover.add(line))
  for line in report(cover) { Console.print(line) }
}

// Reads messages from standard input, one on each line, and prints at most eight that represent
// them all. Two messages are as far apart as the number of words that have to be changed.
// A log needn't be UTF-8, so messages stay as bytes until they're printed.
import io
import landmarks { Cover, Landmark }
import printf
import ./layout
import ./words { Message, share_no_word, words_changed }

fn main() {
  var cover = Cover<Message>.new(8, words_changed)
  io.each_stdin_line(line => _ = cover.add(Message(line)))
  for line in report(cover) { Console.print(line) }
}

fn report(cover: Cover<Message>) -> List<Text> {
  var lines = cover.landmarks.flat_map(describe)
  lines.push("Every message is within {in_words(cover.radius)} of one of those.")
  lines.push("No {cover.limit} messages could do better than {cover.lower_bound()}.")
  lines
}

fn describe(landmark: Landmark<Message>) -> List<Text> {
  var reach = "reach {in_words(landmark.reach)}"
  if landmark.reach != 0 {
    example = printable(landmark.farthest.item.line)
    reach.add(", farthest example {in_words(landmark.farthest.distance)} away: {example}")
  }

  var details: List<Text> = [reach]
  if may_hide_other_kinds(landmark) {
    details.push("may stand for messages that share no word with it")
  }

  layout.entry(landmark.count, printable(landmark.item.line), details)
}

// Two messages that share no word are as far apart as the longer one has words.
fn may_hide_other_kinds(landmark: Landmark<Message>) -> Bool {
  landmark.reach > 0 and landmark.reach >= landmark.item.words.size
}

// Any message within the reach of a landmark that has no warning shares a word with it, unless both
// are blank.
pub proof fn nothing_is_hidden_silently(landmark: Landmark<Message>, message: Message) {
  require not may_hide_other_kinds(landmark)
  require words_changed(message, landmark.item) <= landmark.reach

  claim not share_no_word(message.words, landmark.item.words)
    or (message.words.is_empty() and landmark.item.words.is_empty())
}

fn in_words(distance: Int) -> Text { distance.with_noun("word", "words") }

// Makes a line safe for a terminal, and shows each byte that isn't valid UTF-8 in the form \xFC.
fn printable(line: [u8]) -> Text {
  var shown = "", rest = line
  loop {
    end = rest.find_invalid_utf8() else rest.size
    shown.add(printf.replace_control_chars(rest[..end].utf8() else never))
    invalid = rest.get(end) else return shown
    shown.add("\\x{Int(invalid).hex(2).upper_ascii()}")
    rest = rest[end + 1..]
  }
}

import random
import system { FakeStdin }
import /tests/filing { Files }

test "one odd message stands out from many similar ones" {
  var cover = Cover<Message>.new(8, words_changed)
  for n in 0..1000 {
    _ = cover.add(Message("user {n} signed in"))
    if n == 500 { _ = cover.add(Message("the disk is full")) }
  }

  expect report(cover) == [
    "    1,000  user 0 signed in",
    "           reach 1 word, farthest example 1 word away: user 1 signed in",
    "        1  the disk is full",
    "           reach 0 words",
    "Every message is within 1 word of one of those.",
    "No 8 messages could do better than 1.",
  ]
}

test "a farthest example has its own distance, and can't send control characters to the terminal" {
  var cover = Cover<Message>.new(2, words_changed)
  for line in ["a b c d", "a b c", "a x y \u{1b}[2J", "a x y d", "1 2 3 4 5 6 7 8 9"] {
    _ = cover.add(Message(line))
  }

  expect describe(cover.landmarks[0]) == [
    "        4  a b c d",
    "           reach 4 words, farthest example 3 words away: a x y \u{fffd}[2J",
    warning,
  ]
}

// Runs the demo on this input, and returns the lines that it prints.
fn summary_of_input(input: [u8]) -> List<Text> {
  earlier = Console.print.calls.size
  with Stdin = FakeStdin.new(input) { expect main() == 0 }
  Console.print.calls[earlier..].map(call => call.args.t)
}

fn summary_of(lines: [List<u8>]) -> List<Text> {
  summary_of_input(lines.flat_map(line => concat([line, "\n"])))
}

test "no input gives just the two closing lines" {
  expect summary_of_input("")
    == ["Every message is within 0 words of one of those.", "No 8 messages could do better than 0."]
}

test "line endings and the spaces around words don't tell messages apart" {
  expect summary_of_input("disk full\r\ndisk\tfull\r\n  disk full") == [
    "        3  disk full",
    "           reach 0 words",
    "Every message is within 0 words of one of those.",
    "No 8 messages could do better than 0.",
  ]
}

test "a byte-order mark is dropped only at the very start of the input" {
  expect summary_of(["\u{feff}disk full", "disk full", "\u{feff}disk full"]) == [
    "        2  disk full",
    "           reach 0 words",
    "        1  \u{feff}disk full",
    "           reach 0 words",
    "Every message is within 0 words of one of those.",
    "No 8 messages could do better than 0.",
  ]
}

test "words that differ only in bytes that aren't UTF-8 are different" {
  letters: List<List<u8>> = [[0xFC], [0xF6], [0xFC], concat(["ü"]), concat([`\xFC`])]
  expect summary_of(letters.map(letter => concat(["user M", letter, "ller in"]))) == [
    `        2  user M\xFCller in`,
    "           reach 0 words",
    `        1  user M\xF6ller in`,
    "           reach 0 words",
    "        1  user Müller in",
    "           reach 0 words",
    `        1  user M\xFCller in`,
    "           reach 0 words",
    "Every message is within 0 words of one of those.",
    "No 8 messages could do better than 0.",
  ]
}

test "each byte that isn't UTF-8 is shown in hex, and the text around it stays" {
  (cut_off, overlong, surrogate) =
    ("€".bytes[..2], concat([[0xC0, 0x80]]), concat([[0xED, 0xA0, 0x80]]))
  expect printable(concat([cut_off, "€", cut_off])) == `\xE2\x82€\xE2\x82`
  expect printable(concat([overlong, " ", surrogate])) == `\xC0\x80 \xED\xA0\x80`
  expect printable(concat(["\u{1b}", [0x9B], "\u{9b}"])) == "\u{fffd}\\x9B\u{fffd}"
}

test "valid text only has its control characters replaced" (text: Text) {
  expect printable(text) == printf.replace_control_chars(text)
}

test "a farthest example's bytes are shown in hex too" {
  expect summary_of(List.filled_by(9, n => concat(["user ", [u8(0xF0 + n)]])))[..2]
    == [`        9  user \xF0`, `           reach 1 word, farthest example 1 word away: user \xF1`]
}

type LineByte = u8 where it != '\n'

fn plain_words(line: [u8]) -> List<List<u8>> {
  var words: List<List<u8>> = [[]]
  for byte in line {
    if byte is ' ' | '\t' | '\r' | 0x0C { words.push([]) } else { words[words.size - 1].push(byte) }
  }

  words.filter(word => not word.is_empty())
}

// The lines differ in at most a byte, so that whatever loses it on the way makes them the same.
test "two lines are counted as one just when their words have the same bytes" (
  before: [LineByte],
  byte: LineByte,
  after: [LineByte],
) {
  line = concat(["a", before, [byte], after])
  others = List.filled_by(8, bit => byte ^ (1 << bit)).filter(other => other != '\n')
  for middle in others.map(other => concat([[other]])) + [[], [byte], [byte, byte]] {
    changed = concat(["a", before, middle, after])
    count = if plain_words(line) == plain_words(changed) { 2 } else { 1 }
    expect summary_of([line, changed])[0].starts_with("        {count}  a")
  }
}

const sample_log: [u8] = embed "sample.log"
const warning = "           may stand for messages that share no word with it"

fn sample_lines() -> List<List<u8>> { sample_log.trim_end().split('\n').map(line => copy line) }

test "the sample log needs no warning" {
  expect summary_of(sample_lines()) == [
    "        6  user ann signed in from the office",
    "           reach 2 words, farthest example 2 words away: user cy signed in from the airport",
    "        8  GET /orders/17 returned 200 in 31 ms",
    "           reach 2 words, farthest example 2 words away: GET /orders/18 returned 200 in 28 ms",
    "        4  job 401 sent 12 emails",
    "           reach 2 words, farthest example 2 words away: job 402 sent 9 emails",
    "        1  the disk is full, so nothing was saved",
    "           reach 0 words",
    "        1  certificate expires in 3 days",
    "           reach 0 words",
    "Every message is within 4 words of one of those.",
    "No 8 messages could do better than 1.",
  ]
}

test "a landmark that hides a new kind of message has a warning" {
  others: List<List<u8>> = [
    "backup finished without errors at noon",
    "cache was cleared by admin today",
    "payment 77 declined by the bank",
    "worker 3 restarted after a crash",
  ]

  panics = List.filled(1000, copy "KERNEL PANIC out of memory".bytes)
  expect summary_of(sample_lines() + others + panics) == [
    "        6  user ann signed in from the office",
    "           reach 2 words, farthest example 2 words away: user cy signed in from the airport",
    "        8  GET /orders/17 returned 200 in 31 ms",
    "           reach 2 words, farthest example 2 words away: GET /orders/18 returned 200 in 28 ms",
    "    1,005  job 401 sent 12 emails",
    "           reach 5 words, farthest example 5 words away: certificate expires in 3 days",
    warning,
    "        1  the disk is full, so nothing was saved",
    "           reach 0 words",
    "        1  backup finished without errors at noon",
    "           reach 0 words",
    "        2  cache was cleared by admin today",
    "           reach 5 words, farthest example 5 words away: payment 77 declined by the bank",
    "        1  worker 3 restarted after a crash",
    "           reach 0 words",
    "Every message is within 8 words of one of those.",
    "No 8 messages could do better than 3.",
  ]
}

test "a line without spaces is one word, so any reach gets it a warning" {
  logins = List.filled_by(1000, n => concat([`{"event":"login","user":`, "{n + 1}", `}`]))
  expect summary_of(logins + [copy `{"level":"fatal"}`.bytes]) == [
    `    1,001  {"event":"login","user":1}`,
    `           reach 1 word, farthest example 1 word away: {"event":"login","user":2}`,
    warning,
    "Every message is within 1 word of one of those.",
    "No 8 messages could do better than 1.",
  ]
}

test "blank lines alone need no warning" {
  expect summary_of(["", "", ""]) == [
    "        3  ",
    "           reach 0 words",
    "Every message is within 0 words of one of those.",
    "No 8 messages could do better than 0.",
  ]
}

type Limit = Int where 1 <= it <= 8

// Most lines are short and many share a word, but some are blank and some are very long.
test "a landmark without the warning shares a word with every message under it" (
  limit: Limit,
  seed: u64,
) {
  var rng = random.new(seed), cover = Cover<Message>.new(limit, words_changed)
  var files = Files {}, lines = List<List<u8>>()
  for _ in 0..30 {
    size = rng.below(if rng.below(20) == 0 { 300 } else { 6 })
    line = List.filled_by(size, _ => "{rng.below(8)}").join(" ").into_bytes()
    files.follow_receipt(cover.add(Message(line)))
    lines.push(line)

    for landmark in cover.landmarks {
      if describe(landmark).has(warning) { continue }
      shown = plain_words(landmark.item.line)
      for hidden in files.under[landmark.number].map(number => plain_words(lines[number - 1])) {
        expect hidden.any(word => shown.has(word)) or (hidden.is_empty() and shown.is_empty())
      }
    }
  }
}

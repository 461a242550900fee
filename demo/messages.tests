test words_changed {
  "", ""                             => 0
  "", "disk full"                    => 2
  "disk  full", "disk full"          => 0
  "ann signed in", "bo signed in"    => 1
  "ann signed in", "signed in again" => 2
  "the disk is full", "disk full"    => 2
}

type Word = red | green | blue

fn message(words: [Word]) -> Text { words.map(word => word.name).join(" ") }

test "changed words are a distance" (a: [Word], b: [Word], c: [Word]) {
  (first, second, third) = (message(a), message(b), message(c))
  expect words_changed(first, second) == words_changed(second, first)
  expect words_changed(first, third) <= words_changed(first, second) + words_changed(second, third)
}

test "one odd message stands out from many similar ones" {
  var cover = Cover<Text>.new(8, words_changed)
  for n in 0..1000 {
    _ = cover.add("user {n} signed in")
    if n == 500 { _ = cover.add("the disk is full") }
  }

  expect report(cover) == [
    "    1,000  user 0 signed in",
    "        1  the disk is full",
    "Every message is within 1 word of one of those.",
    "No 8 messages could do better than 1.",
  ]
}

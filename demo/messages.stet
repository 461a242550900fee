// Reads messages from standard input, one on each line, and prints at most eight that represent
// them all. Two messages are as far apart as the number of words that have to be changed.
import io
import landmarks { Cover }
import printf

// The fewest words that have to be added, removed or replaced to turn one message into the other.
fn words_changed(a: Text, b: Text) -> Int {
  target = b.words().list()

  // Entry n is the cost of turning the words that have been read into the target's first n.
  var costs = List.filled_by(target.size + 1, n => n)
  for word in a.words() {
    var diagonal = costs[0]
    costs[0] += 1
    for at, wanted in target {
      replacing = diagonal + if word == wanted { 0 } else { 1 }
      diagonal = costs[at + 1]
      costs[at + 1] = min(replacing, min(costs[at], diagonal) + 1)
    }
  }

  costs[target.size]
}

fn report(cover: Cover<Text>) -> List<Text> {
  var lines = cover.landmarks.map(landmark => {
    "{landmark.count.with_commas().pad_start(9)}  {printf.replace_control_chars(landmark.item)}"
  })

  lines.push("Every message is within {cover.radius.with_noun("word", "words")} of one of those.")
  lines.push("No {cover.limit} messages could do better than {cover.lower_bound()}.")
  lines
}

fn main() {
  var cover = Cover<Text>.new(8, words_changed)
  io.each_stdin_line(line => _ = cover.add(line.utf8_lossy()))
  for line in report(cover) { Console.print(line) }
}

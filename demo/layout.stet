// How both demos lay out a landmark in their reports.

const count_width = 9
const margin = "  "

// The count and the label share a line, and each detail goes under the label.
pub fn entry(count: Int, label: Str, details: [Text]) -> List<Text> {
  indent = " ".repeat(count_width) + margin
  heading = "{count.with_commas().pad_start(count_width)}{margin}{label}"
  [heading] + details.map(detail => "{indent}{detail}")
}

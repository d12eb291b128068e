// Lays out English for a terminal.
import unicode/wrapping

const columns = 80

// Wraps the text, with `lead` before its first row and as many spaces before the others.
pub fn paragraph(lead: Str, text: Str) -> List<Text> {
  var rows = List<Text>()
  for at, row in wrapping.at_spaces(text, F64(columns - lead.size), word => F64(word.size)) {
    rows.push(if at == 0 { "{lead}{row}" } else { " ".repeat(lead.size) + row })
  }

  rows
}

pub fn bulleted(bullet: Str, items: [Text]) -> List<Text> {
  items.flat_map(item => paragraph(bullet, item))
}

// Puts a blank line between the blocks.
pub fn blocks(parts: [List<Text>]) -> List<Text> { parts.join([""]) }

// As in "a, b and c".
pub fn series(items: [Text], conjunction: Str = "and") -> Text {
  match items {
    [] | [_] => items.join("")
    [.., last] => items[..items.size - 1].join(", ") + " {conjunction} {last}"
  }
}

expect series([]) == ""
expect series(["a"]) == "a"
expect series(["a", "b", "c"]) == "a, b and c"
expect paragraph("1. ", "word ".repeat(16)) == ["1." + " word".repeat(15), "   word"]

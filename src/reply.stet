// A reply is any number of indented lines, and then one line that begins with OK or ERR.
import unicode
import ./refusal { Refusal }

pub data Reply { lines: List<Text> = [], summary: Text }

pub fn Reply.text(self) -> Text { indented(@lines) + "OK {@summary}\n" }

pub fn refused(reason: Refusal) -> Text { indented(reason.details()) + "ERR {reason.text()}\n" }

fn indented(lines: [Text]) -> Text {
  var text = ""
  for line in lines { text.add("  {line}\n") }
  text
}

// Lines up a table's cells, and returns its lines.
pub fn columns(rows: [List<Text>], alignments: [unicode.Align] = []) -> List<Text> {
  unicode.format_table(rows, alignments).lines().map(line => "{line}")
}

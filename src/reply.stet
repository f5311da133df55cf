// A reply is any number of indented lines, and then one line that begins with OK or ERR.
import unicode
import ./refusal { Refusal }

pub data Reply { lines: List<Text> = [], summary: Text }

pub fn Reply.text(self) -> Text {
  var text = ""
  for line in @lines { text.add("  {line}\n") }
  text + "OK {@summary}\n"
}

pub fn refused(reason: Refusal) -> Text { "ERR {reason.text()}\n" }

// Lines up a table's cells, and returns its lines.
pub fn columns(rows: [List<Text>], alignments: [unicode.Align] = []) -> List<Text> {
  unicode.format_table(rows, alignments).lines().map(line => "{line}")
}

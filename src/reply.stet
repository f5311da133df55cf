// A reply is any number of indented lines, and then one line that begins with OK or ERR.
import ./refusal { Refusal }

pub data Reply { lines: List<Text> = [], summary: Text }

pub fn Reply.text(self) -> Text {
  var text = ""
  for line in @lines { text.add("  {line}\n") }
  text + "OK {@summary}\n"
}

pub fn refused(reason: Refusal) -> Text { "ERR {reason.text()}\n" }

// The commands that only read. A technician sees the network as their draft would leave it.
import unicode
import ./protocol { Query }
import ./reply { Reply }
import ./state { State }
import ./work_list

pub fn run(state: State, technician: Str, query: Query) -> Reply {
  match query {
    :help => {
      rows: List<List<Text>> = protocol.usages.map(((form, purpose)) => [form, purpose])
      Reply { lines: columns(rows), summary: "{rows.size} commands" }
    }
    :boxes => {
      boxes = state.view_of(technician).boxes()
      Reply { lines: boxes.map(box => "{box}"), summary: boxes.size.with_noun("box", "boxes") }
    }
    :draft => {
      draft = state.draft_of(technician)
      steps = draft.steps.size.with_noun("step", "steps")
      Reply { lines: work_list.lines(draft.steps), summary: "{steps}; {draft.box} is open" }
    }
  }
}

fn columns(rows: [List<Text>]) -> List<Text> {
  unicode.format_table(rows, []).lines().map(line => "{line}")
}

// The commands that only read. A technician sees the network as their draft would leave it.
import ./ends
import ./impacts { Impact }
import ./light
import ./naming
import ./network { Network }
import ./notices
import ./parts { Name }
import ./protocol { Query }
import ./refusal { Refusal }
import ./reply { Reply }
import ./spares
import ./state { State }
import ./tracing
import ./work_list

const orders_per_page = 20

pub fn run(state: State, technician: Str, query: Query) -> Reply {
  match query {
    :help => {
      rows: List<List<Text>> = protocol.usages.map(((form, purpose)) => [form, purpose])
      Reply { lines: reply.columns(rows), summary: "{rows.size} commands" }
    }
    :boxes => {
      boxes = state.view_of(technician).boxes()
      Reply { lines: boxes.map(box => "{box}"), summary: boxes.size.with_noun("box", "boxes") }
    }
    :show(none) => show_box(state.view_of(technician), state.draft_of(technician).box)
    :show(some(name)) => show_part(state.view_of(technician), state.draft_of(technician).box, name)
    :trace(home) => tracing.trace(state.view_of(technician), home)
    :suggest(home) => {
      path = spares.suggest(state.view_of(technician), home)
      summary = "{home} would get {path.level} dBm; to draft this: connect {home}"
      Reply { lines: work_list.lines(path.steps), summary }
    }
    :draft => {
      draft = state.draft_of(technician)
      steps = draft.intents.size.with_noun("step", "steps")
      Reply { lines: work_list.lines(draft.steps()), summary: "{steps}; {draft.box} is open" }
    }
    :check => show_impacts(state.check(technician))
    :orders(before) => {
      newest = state.orders.all().before(before).reversed().limit(orders_per_page).to_list()
      total = state.orders.size().with_noun("order", "orders")
      lines = newest.map(((number, order)) => order.heading(number))
      Reply { lines, summary: "{lines.size} of {total}" }
    }
    :order(number) => show_order(state, number)
  }
}

pub fn show_order(state: State, number: Int) -> Reply {
  order = state.orders.get(number) else fail Refusal.no_such_order
  Reply { lines: order.lines, summary: order.heading(number) }
}

fn show_impacts(found: [Impact]) -> Reply {
  var summary = "to go ahead: confirm"
  for word in naming.words_for(found) { summary.add(" {word}") }
  Reply { lines: found.map(notices.describe), summary }
}

fn show_box(network: Network, box: Name) -> Reply {
  var rows = List<List<Text>>()
  for (name, part) in network.parts_in(box) {
    its_ends = ends.of_part(name, part, box)
    free = its_ends.count(end => network.mate(end) is none)
    rows.push([work_list.describe_part(name, part), "{free} of {its_ends.size} free"])
  }

  Reply { lines: reply.columns(rows), summary: "{rows.size.with_noun("part", "parts")} in {box}" }
}

fn show_part(network: Network, box: Name, name: Name) -> Reply {
  part = network.part_in(box, name)
  var rows = List<List<Text>>(), meter = light.Meter(network)
  for end in ends.of_part(name, part, box) {
    status: Text = match network.link(end) {
      some(link) => "{if link.is_uncut { "uncut" } else { "joined" }} to {link.mate.label()}"
      none => "free"
    }

    var row: List<Text> = [end.label(), status]
    if meter.level_at_end(end) is some(level) { row.push("lit, {level} dBm") }
    rows.push(row)
  }

  Reply { lines: reply.columns(rows), summary: work_list.describe_part(name, part) }
}

// The commands that write. Each runs in one change to the store, which is discarded if the command
// is refused.
import ./drafts
import ./ends { End }
import ./impacts
import ./network { Network, Step }
import ./parts { Cable, Name, Part, office }
import ./protocol { Command, NewPart }
import ./queries
import ./refusal { Refusal }
import ./reply { Reply }
import ./spares
import ./state { State }
import ./work_list

pub fn run(edit state: State, technician: Str, command: Command, now: Moment) -> Reply {
  // **Drafts.** Every command but a confirmation leaves the recorded network exactly as it was.
  claim command is :confirm(_) or identical(state.network, old state.network)

  claim if succeeds and command is :abandon { state.saved_draft(technician) is none }

  // Nobody else's draft is touched.
  claim every other: Text {
    other == technician or state.saved_draft(other) == (old state).saved_draft(other)
  }

  // **Confirming.** It records the caller's draft, does only the harm that its names agree to, and
  // replies with the work list that it saved.
  claim if succeeds and command is :confirm(named) {
    state.has_confirmed(old state, technician, named)
      and state.orders.get((old state).orders.size() + 1)?.lines == result.lines
  }

  // Only an accepted confirmation gets an order, and `State.rules` saves no other new network.
  claim (succeeds and command is :confirm(_)) or identical(state.orders, old state.orders)

  match command {
    :open(box) => {
      state.open(technician, box)
      Reply { summary: "{box} is open" }
    }
    :add(name, new_part) => {
      part = place(new_part, state.draft_of(technician).box)
      add_step(edit state, technician, :add(name, part))
    }
    :remove(name) => {
      part = state.view_of(technician).part_in(state.draft_of(technician).box, name)
      add_step(edit state, technician, :remove(name, part))
    }
    :join(first, second) => {
      box = state.draft_of(technician).box
      add_step(edit state, technician, :join(first.in_box(box), second.in_box(box)))
    }
    :cut(name) => {
      end = name.in_box(state.draft_of(technician).box)
      view = state.view_of(technician)
      step = cut_at(view, end)
      Reply { ..add_step(edit state, technician, step), lines: warnings(view, step) }
    }
    :connect(home) => {
      path = spares.suggest(state.view_of(technician), home)
      last = state.add_steps(technician, path.joins)
      summary = "drafted {path.joins.size.with_noun("join", "joins")}; {home} gets {path.level} dBm"
      Reply { lines: work_list.lines(path.joins, last - path.joins.size + 1), summary }
    }
    :undo(number) => {
      step = state.undo(technician, number else state.draft_of(technician).steps.size)
      Reply { summary: "took out: {work_list.instruction(step)}" }
    }
    :confirm(named) => {
      number = state.confirm(technician, named, now)
      queries.show_order(state, number)
    }
    :abandon => {
      state.abandon(technician)
      Reply { summary: "draft abandoned" }
    }
  }
}

fn place(part: NewPart, box: Name) -> Part {
  match part {
    :port(power) => if box == office { :port(power) } else { fail Refusal.port_outside_office }
    :cable(to, tubes, fibers_per_tube, length) =>
      :cable(Cable { from: box, to, tubes, fibers_per_tube, length })
    :splitter(ratio) => :splitter(box, ratio)
    :home(drop) => :home(box, drop)
  }
}

fn cut_at(network: Network, end: End) -> Step {
  if not network.has_end(end) { fail Refusal.no_such_end(end) }
  :cut(end, network.mate(end) else fail Refusal.already_free(end))
}

fn warnings(network: Network, cut: Step) -> List<Text> {
  homes = impacts.cut_off(network, drafts.outcome(network, [cut]), [cut])
  if homes.is_empty() { [] } else { ["warning: this cuts off {parts.join_names(homes, " ")}"] }
}

fn add_step(edit state: State, technician: Str, step: Step) -> Reply {
  number = state.add_steps(technician, [step])
  Reply { summary: "step {number}: {work_list.instruction(step)}" }
}

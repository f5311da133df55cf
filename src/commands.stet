// The commands that write. Each runs in one change to the store, which is discarded if the command
// is refused.
import ./corrections { Correction }
import ./ends { End }
import ./impacts
import ./network { Network, Step }
import ./outcomes
import ./parts { Cable, Name, Part, office }
import ./protocol { Command, EndName, NewPart }
import ./queries
import ./refusal { Refusal }
import ./reply { Reply }
import ./spares
import ./state { State }
import ./taps { Tap }
import ./whole_cables
import ./work_list

pub fn run(edit state: State, technician: Str, command: Command, now: Moment) -> Reply {
  // **Drafts.** Every command but a confirmation leaves the recorded network exactly as it was.
  claim command is :confirm(_) or identical(state.network, old state.network)

  claim if succeeds and command is :abandon { state.saved_draft(technician) is none }

  // Nobody else's draft is touched.
  claim every other: Text {
    other == technician or state.saved_draft(other) == (old state).saved_draft(other)
  }

  // **Confirming.** It records the caller's draft, does only the harm that its names agree to, and
  // replies with the work list that it saved.
  claim if succeeds and command is :confirm(named) {
    state.has_confirmed(old state, technician, named)
      and state.orders.get((old state).orders.size() + 1)?.lines == result.lines
  }

  // Only an accepted confirmation gets an order, and `State.rules` saves no other new network.
  claim (succeeds and command is :confirm(_)) or identical(state.orders, old state.orders)

  match command {
    :open(box) => {
      state.open(technician, box)
      Reply { summary: "{box} is open" }
    }
    :add(name, new_part) => {
      part = place(new_part, state.draft_of(technician).box)
      add_step(edit state, technician, :add(name, part))
    }
    :add_box(box, name, distance, new_name) => {
      near_box = state.draft_of(technician).box
      :cable(cable) =
        state.view_of(technician).part_in(near_box, name) else fail Refusal.not_a_cable(name)
      if distance >= cable.length { fail Refusal.past_cable_end(name, cable.length) }
      tap = Tap { name, cable, near_box, box, distance, new_name }
      add_step(edit state, technician, :add_box(tap))
    }
    :remove(name) => {
      part = state.view_of(technician).part_in(state.draft_of(technician).box, name)
      add_step(edit state, technician, :remove(name, part))
    }
    :length(name, length) => {
      part = state.view_of(technician).part_in(state.draft_of(technician).box, name)
      old_length = part.length() else fail Refusal.has_no_length(name)
      if length == old_length { fail Refusal.same_length(name, length) }
      add_step(edit state, technician, :correct(Correction { name, part, length }))
    }
    :join(first, second) => join(edit state, technician, first, second)
    :cut(name) => cut(edit state, technician, name)
    :connect(home) => {
      path = spares.suggest(state.view_of(technician), home)
      Reply { lines, summary } = add_splices(edit state, technician, path.steps, path_to: home)
      Reply { lines, summary: "{summary}; {home} gets {path.level} dBm" }
    }
    :undo(number) => {
      step = state.undo(technician, number else state.draft_of(technician).intents.size)
      Reply { summary: "took out: {work_list.instruction(step)}" }
    }
    :confirm(named) => {
      number = state.confirm(technician, named, now)
      queries.show_order(state, number)
    }
    :abandon => {
      state.abandon(technician)
      Reply { summary: "draft abandoned" }
    }
  }
}

fn place(part: NewPart, box: Name) -> Part {
  match part {
    :port(power) => if box == office { :port(power) } else { fail Refusal.port_outside_office }
    :cable(to, tubes, fibers_per_tube, length) =>
      :cable(Cable { from: box, to, tubes, fibers_per_tube, length })
    :splitter(ratio) => :splitter(box, ratio)
    :home(drop) => :home(box, drop)
  }
}

fn join(edit state: State, technician: Str, first: EndName, second: EndName) -> Reply {
  box = state.draft_of(technician).box
  if first.pin is :only and second.pin is :only {
    view = state.view_of(technician)
    if whole_cables.is_cable(view, first) and whole_cables.is_cable(view, second) {
      steps = whole_cables.joins(view, box, first.part, second.part)
      return add_splices(edit state, technician, steps)
    }
  }

  add_step(edit state, technician, :join(first.in_box(box), second.in_box(box)))
}

fn cut(edit state: State, technician: Str, name: EndName) -> Reply {
  box = state.draft_of(technician).box
  view = state.view_of(technician)
  if whole_cables.is_cable(view, name) {
    steps = whole_cables.cuts(view, box, name.part)
    Reply { lines, summary } = add_splices(edit state, technician, steps)
    return Reply { lines: lines + warnings(view, steps), summary }
  }

  step = cut_at(view, name.in_box(box))
  Reply { ..add_step(edit state, technician, step), lines: warnings(view, [step]) }
}

fn cut_at(network: Network, end: End) -> Step {
  if not network.has_end(end) { fail Refusal.no_such_end(end) }
  :cut(end, network.mate(end) else fail Refusal.already_free(end))
}

fn warnings(network: Network, cuts: [Step]) -> List<Text> {
  homes = impacts.cut_off(network, outcomes.after(copy network, cuts), cuts)
  if homes.is_empty() { [] } else { ["warning: this cuts off {parts.join_names(homes, " ")}"] }
}

fn add_step(edit state: State, technician: Str, step: Step) -> Reply {
  number = state.add_steps(technician, [step])
  Reply { summary: "step {number}: {work_list.instruction(step)}" }
}

// Drafts cuts and joins, and lists them with the numbers that they have in the draft.
fn add_splices(edit state: State, technician: Str, steps: [Step], path_to: Name? = none) -> Reply {
  last = state.add_steps(technician, steps, path_to)
  cuts = steps.count(step => step is :cut(_, _))
  joins = steps.count(step => step is :join(_, _))
  var counts = List<Text>()
  if cuts > 0 { counts.push(cuts.with_noun("cut", "cuts")) }
  if joins > 0 { counts.push(joins.with_noun("join", "joins")) }
  lines = work_list.lines(steps, last - steps.size + 1)
  Reply { lines, summary: "drafted {counts.join(" and ")}" }
}

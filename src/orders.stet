// Confirming a draft records its steps, and issues an order with the work list.
import ./drafts { Draft }
import ./impacts { Impact }
import ./installs { Installs }
import ./intents { paths_take_no_fiber }
import ./naming { Named }
import ./network { Network, Step }
import ./notices
import ./parts { Name }
import ./reach
import ./refusal { Refusal }
import ./work_list

// The work list is saved as it was issued, since the levels in it will change.
pub data Order { technician: Text, issued: Moment, boxes: List<Name>, lines: List<Text> }

// Carries out the draft if the names cover every harm that it would do. If this fails, discard the
// network, which may have been changed.
pub fn record(
  edit network: Network,
  installs: Installs,
  draft: Draft,
  named: Named,
) -> List<Impact> {
  claim if succeeds and (old network).is_sound() {
    named.agrees_to(old network, network, draft.steps())
  }

  claim if succeeds and (old network).is_sound() {
    network.is_outcome_of(old network, draft.steps())
      and paths_take_no_fiber(old network, draft.intents)
      and reach.links_every_box(old network, network)
  }

  claim if (old network).is_sound() { network.is_sound() }

  found = draft.carry_out(edit network, installs)
  unnamed = found.filter(impact => not named.covers(impact))
  if not unnamed.is_empty() { fail Refusal.unnamed(unnamed) }
  found
}

// The order begins with the work list for these steps. Anything after it is under "customers:".
pub spec fn Order.lists(self, steps: [Step]) -> Bool {
  any size in 0..=@lines.size {
    work_list.is_work_list(@lines[..size], steps, 1)
      and (size == @lines.size or @lines[size] == "customers:")
  }
}

pub fn Order.new(technician: Str, issued: Moment, steps: [Step], found: [Impact]) -> Order {
  claim result.lists(steps) and result.technician == technician

  var lines = work_list.lines(steps)
  if not found.is_empty() { lines.push("customers:") }
  for impact in found { lines.push("  {notices.describe(impact)}") }
  Order { technician, issued, boxes: Set.of(steps.map(work_list.box_of)).keys(), lines }
}

pub fn Order.heading(self, number: Int) -> Text {
  "order {number}, by {@technician} at {@issued}, in {parts.join_names(@boxes, ", ")}"
}

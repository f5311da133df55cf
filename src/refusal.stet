// Why a command was refused. The technician gets ERR and this text, and nothing is changed.
import ./ends { End }
import ./impacts { Impact }
import ./naming
import ./notices
import ./parts { Name }

pub type Refusal =
  | unknown_command
  | usage(forms: Text)
  | malformed(hint: Text)
  | interrupted
  | no_draft
  | empty_draft
  | unlinked(box: Name)
  | unnamed(harms: List<Impact>)
  | no_such_order
  | no_such_step
  | too_many_steps(limit: Int)
  | stale(step: Int, reason: Text)
  | no_such_box(Name)
  | box_exists(Name)
  | not_in_box(part: Name, box: Name)
  | port_outside_office
  | no_such_part(Name)
  | not_a_home(Name)
  | not_a_cable(Name)
  | past_cable_end(cable: Name, length: Int)
  | has_no_length(Name)
  | same_length(part: Name, length: Int)
  | no_spare_path(Name)
  | no_such_end(End)
  | name_in_use(Name)
  | too_many_parts(limit: Int)
  | cable_to_same_box
  | still_joined(Name)
  | still_uncut(Name)
  | replaced(Name)
  | changed(Name)
  | now_in_use(End)
  | same_end
  | different_boxes
  | already_joined(end: End, mate: End)
  | uncut(end: End, mate: End)
  | already_free(End)
  | not_joined(end: End, mate: End)
  | same_cable
  | nothing_to_join(first: Name, second: Name)
  | nothing_to_cut(cable: Name, box: Name)

pub Refusal is Shown {
  fn text(self) -> Text {
    match self {
      :unknown_command => "unknown command; try help"
      :usage(forms) => "usage: {forms}"
      :malformed(hint) => hint
      :interrupted => "the server is busy or stopping; try later"
      :no_draft => "you have no draft; open a box first"
      :empty_draft => "your draft has no steps"
      :unlinked(box) => "no cable links {box} to the recorded network"
      :unnamed(harms) => "you have to name: {naming.words_for(harms).join(" ")}"
      :no_such_order => "there's no such order"
      :no_such_step => "there's no such step"
      :too_many_steps(limit) => "a draft has room for only {limit} steps"
      :stale(step, reason) => "step {step} no longer fits: {reason}; undo it or abandon the draft"
      :no_such_box(name) => "there's no box named {name}"
      :box_exists(name) => "there's already a box named {name}"
      :not_in_box(part, box) => "{part} isn't in {box}"
      :port_outside_office => "a port has to be in the office"
      :no_such_part(name) => "there's no part named {name}"
      :not_a_home(name) => "{name} isn't a home"
      :not_a_cable(name) => "{name} isn't a cable"
      :past_cable_end(cable, length) => "a box on {cable} has to be less than {length} m away"
      :has_no_length(name) => "{name} isn't a cable or a home"
      :same_length(part, length) => "{part} already has a length of {length} m"
      :no_spare_path(home) => "no spare splitter output reaches {home} with a usable level"
      :no_such_end(end) => "there's no end {end.label()} in {end.box}"
      :name_in_use(name) => "there's already a part named {name}"
      :too_many_parts(limit) => "the network has room for only {limit} parts"
      :cable_to_same_box => "a cable has to go to another box"
      :still_joined(name) => "{name} still has joins; cut them first"
      :still_uncut(name) => "{name} still has uncut fibers; cut them first"
      :replaced(name) => "{name} has been replaced by another part"
      :changed(name) => "{name} has changed"
      :now_in_use(end) => "{end.label()} is now in use"
      :same_end => "an end can't be joined to itself"
      :different_boxes => "those ends are in different boxes"
      :already_joined(end, mate) => "{end.label()} is already joined to {mate.label()}"
      :uncut(end, mate) => "{end.label()} is uncut to {mate.label()}; cut it first"
      :already_free(end) => "{end.label()} isn't joined to anything"
      :not_joined(end, mate) => "{end.label()} isn't joined to {mate.label()}"
      :same_cable => "a whole cable can't be joined to itself"
      :nothing_to_join(first, second) => "{first} and {second} have no free fibers that match"
      :nothing_to_cut(cable, box) => "{cable} has nothing to cut in {box}"
    }
  }
}

// The lines that go above the reason.
pub fn Refusal.details(self) -> List<Text> {
  if self is :unnamed(harms) { harms.map(notices.describe) } else { [] }
}

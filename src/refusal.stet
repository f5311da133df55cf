// Why a command was refused. The technician gets ERR and this text, and nothing is changed.
import ./ends { End }
import ./parts { Name }

pub type Refusal =
  | no_such_part(Name)
  | no_such_end(End)
  | name_in_use(Name)
  | too_many_parts(limit: Int)
  | cable_to_same_box
  | still_joined(Name)
  | replaced(Name)
  | same_end
  | different_boxes
  | already_joined(end: End, mate: End)
  | not_joined(end: End, mate: End)

pub Refusal is Shown {
  fn text(self) -> Text {
    match self {
      :no_such_part(name) => "there's no part named {name}"
      :no_such_end(end) => "there's no end {end.label()} in {end.box}"
      :name_in_use(name) => "there's already a part named {name}"
      :too_many_parts(limit) => "the network has room for only {limit} parts"
      :cable_to_same_box => "a cable has to go to another box"
      :still_joined(name) => "{name} still has joins; cut them first"
      :replaced(name) => "{name} has been replaced by another part"
      :same_end => "an end can't be joined to itself"
      :different_boxes => "those ends are in different boxes"
      :already_joined(end, mate) => "{end.label()} is already joined to {mate.label()}"
      :not_joined(end, mate) => "{end.label()} isn't joined to {mate.label()}"
    }
  }
}

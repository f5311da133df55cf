// The fiber ends that a technician finds in a box.
import ./parts { Name, Part, Position }

pub type Output = Int where 1 <= it <= 64

// Which of its part's ends this is. A port and a home have only one.
pub type Pin = only | input | output(Output) | fiber(tube: Position, fiber: Position)

pub data End { part: Name, box: Name, pin: Pin }

// An end as a table's key. The numbers are saved, so they can't change.
pub type Key = (Name, Name, Int)

pub fn End.key(self) -> Key {
  number = match @pin {
    :only => -1
    :input => 0
    :output(output) => output
    :fiber(tube, fiber) => 100 * tube + fiber
  }

  (@part, @box, number)
}

// The way it's written in a command.
pub fn End.label(self) -> Text {
  match @pin {
    :only => @part
    :input => "{@part}/in"
    :output(output) => "{@part}/{output}"
    :fiber(tube, fiber) => "{@part}/{tube}/{fiber}"
  }
}

pub fn End.fits(self, part: Part) -> Bool {
  match (part, @pin) {
    (:port(_), :only) => @box == parts.office
    (:home(box, _), :only) | (:splitter(box, _), :input) => @box == box
    (:splitter(box, ratio), :output(output)) => @box == box and output <= ratio.outputs
    (:cable(cable), :fiber(tube, fiber)) => {
      (@box == cable.from or @box == cable.to)
        and tube <= cable.tubes
        and fiber <= cable.fibers_per_tube
    }
    else => false
  }
}

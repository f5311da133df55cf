// The fiber ends that a technician finds in a box.
import ./colors
import ./parts { Cable, Name, Part, Position }

pub type Output = Int where 1 <= it <= 64

// Which of its part's ends this is. A port and a home have only one.
pub type Pin = only | input | output(Output) | fiber(tube: Position, fiber: Position)

pub data End { part: Name, box: Name, pin: Pin }

// An end as a table's key. The numbers are saved, so they can't change.
pub type Key = (Name, Name, Int)

pub fn End.key(self) -> Key {
  number = match @pin {
    :only => -1
    :input => 0
    :output(output) => output
    :fiber(tube, fiber) => 100 * tube + fiber
  }

  (@part, @box, number)
}

// The way it's written in a command.
pub fn End.label(self) -> Text {
  match @pin {
    :only => @part
    :input => "{@part}/in"
    :output(output) => "{@part}/{output}"
    :fiber(tube, fiber) => "{@part}/{colors.name_of(tube)}/{colors.name_of(fiber)}"
  }
}

pub fn End.fits(self, part: Part) -> Bool {
  match (part, @pin) {
    (:port(_), :only) => @box == parts.office
    (:home(box, _), :only) | (:splitter(box, _), :input) => @box == box
    (:splitter(box, ratio), :output(output)) => @box == box and output <= ratio.outputs
    (:cable(cable), :fiber(tube, fiber)) => {
      (@box == cable.from or @box == cable.to)
        and tube <= cable.tubes
        and fiber <= cable.fibers_per_tube
    }
    else => false
  }
}

// The ends that a part has in one of its boxes.
pub fn of_part(name: Name, part: Part, box: Name) -> List<End> {
  claim every end in result { end.part == name and end.box == box }
  claim every end: End {
    if end.part == name and end.box == box and end.fits(part) { result.has(end) }
  }

  var pins = List<Pin>()
  match part {
    :port(_) | :home(_, _) => pins.push(:only)
    :splitter(_, ratio) => {
      pins.push(:input)
      for output in 1..=ratio.outputs { pins.push(:output(output)) }
    }
    :cable(cable) => {
      for tube in 1..cable.tubes + 1 {
        for fiber in 1..=cable.fibers_per_tube { pins.push(:fiber(tube, fiber)) }
      }
    }
  }

  pins.map(pin => End { part: name, box, pin })
}

// Some of a cable's fibers.
pub data FiberSet { by_tube: [[Bool; 12]; 12] = [[false; 12]; 12] }

pub fn FiberSet.all_of(cable: Cable) -> FiberSet {
  claim every pin: Pin {
    result.has(pin)
      == (pin is :fiber(tube, fiber) and tube <= cable.tubes and fiber <= cable.fibers_per_tube)
  }

  var all = FiberSet {}
  for tube in 0..cable.tubes {
    for fiber in 0..cable.fibers_per_tube { all.by_tube[tube][fiber] = true }
  }

  all
}

pub fn FiberSet.has(self, pin: Pin) -> Bool {
  pin is :fiber(tube, fiber) and @by_tube[tube - 1][fiber - 1]
}

pub fn FiberSet.is_empty(self) -> Bool { @by_tube == [[false; 12]; 12] }

pub fn FiberSet.add(edit self, pin: Pin) {
  if pin is :fiber(tube, fiber) { @by_tube[tube - 1][fiber - 1] = true }
}

pub fn FiberSet.remove(edit self, pin: Pin) {
  if pin is :fiber(tube, fiber) { @by_tube[tube - 1][fiber - 1] = false }
}

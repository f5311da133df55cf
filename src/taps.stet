// A tap is a new box in the middle of a cable, which makes two stretches of it.
import ./ends { End, FiberSet }
import ./light
import ./parts { Cable, Meters, Name }
import ./passages { Passage }

// `box` goes on the cable `name`, `distance` from its end in `near_box`. The far stretch gets
// `new_name`.
pub data Tap {
  name: Name,
  cable: Cable,
  near_box: Name,
  box: Name,
  distance: Meters,
  new_name: Name,
} where distance < cable.length

pub fn Tap.far_box(self) -> Name { @cable.far_from(@near_box) }

// The near stretch and the far one. The far one loses whatever the near one leaves, since rounding
// both up could take 0.01 dB from a customer.
pub fn Tap.stretches(self) -> (Cable, Cable) {
  whole_loss = light.cable_loss(@cable)
  near_loss = min(light.fiber_loss(@distance), whole_loss)
  near = Cable { ..@cable, length: @distance, loss: near_loss }
  far = Cable { ..@cable, length: @cable.length - @distance, loss: whole_loss - near_loss }
  if @near_box == @cable.from {
    (Cable { ..near, to: @box }, Cable { ..far, from: @box })
  } else {
    (Cable { ..near, from: @box }, Cable { ..far, to: @box })
  }
}

pub fn Tap.passage(self) -> Passage {
  Passage { first: @name, second: @new_name, uncut: FiberSet.all_of(@cable) }
}

// What an end is called once the box is there.
pub fn Tap.end_after(self, end: End) -> End {
  if end.part == @name and end.box == @far_box() { End { ..end, part: @new_name } } else { end }
}

// Undoes `end_after`. An end in the new box didn't exist, so it stands for the end of the whole
// cable that sends light the same way along its fiber.
pub fn Tap.end_before(self, end: End) -> End {
  if end.part == @name and end.box == @box { return End { ..end, box: @far_box() } }
  if end.part != @new_name { return end }
  if end.box == @box { return End { ..end, part: @name, box: @near_box } }
  if end.box == @far_box() { End { ..end, part: @name } } else { end }
}

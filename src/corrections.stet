// A correction gives a cable, or a home's drop, the length that it was measured to have.
import ./parts { Cable, Meters, Name, Part }

// `part` is as it was before, and `length` is its new one.
pub data Correction { name: Name, part: Part, length: Meters } where part.length() is not none

pub fn Correction.old_length(self) -> Meters { @part.length() else panic("its part has a length") }

// A stretch gives up its share of a longer cable's loss, and goes by its own length.
pub fn Correction.corrected(self) -> Part {
  match @part {
    :cable(cable) => :cable(Cable { ..cable, length: @length, loss: none })
    :home(box, _) => :home(box, @length)
    :port(_) | :splitter(_, _) => panic("its part has a length")
  }
}

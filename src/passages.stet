// The fibers that pass through a box uncut. They take one row for the box, and not one for each
// end, since a single step can make 288 such ends.
import ./ends { End, FiberSet }
import ./parts { Name }

// Two stretches of what was one cable. A box has at most one passage, since it's new when it's put
// on a cable.
pub data Passage { first: Name, second: Name, uncut: FiberSet }

// For an end in this passage's box, the other side of its fiber if that's uncut.
pub fn Passage.other_side(self, end: End) -> End? {
  if not @uncut.has(end.pin) { return none }
  if end.part == @first { return End { ..end, part: @second } }
  if end.part == @second { End { ..end, part: @first } } else { none }
}

pub fn Passage.has_cable(self, name: Name) -> Bool { name == @first or name == @second }

pub fn Passage.rename(edit self, name: Name, new_name: Name) {
  if @first == name { @first = new_name }
  if @second == name { @second = new_name }
}

// The things that a network is made of. Each number's range is part of its type, so it's checked
// once, where it's read from a command or from the disk.

pub type Name = Text where is_name(it)

fn is_name(text: Str) -> Bool {
  1 <= text.size <= 32 and text.bytes.all(c => c is 'a'..='z' | '0'..='9' | '-')
}

pub fn join_names(names: [Name], separator: Str) -> Text {
  names.map(name => "{name}").join(separator)
}

// The box that all light comes from.
pub const office: Name = "office"

pub type Db = Decimal(2)  // A loss in dB, or a level in dBm.
pub const max_power: Db = 10
pub type Power = Db where -10 <= it <= max_power
pub type Loss = Db where 0 <= it <= 40  // What one part loses.
pub const max_meters = 100_000
pub type Meters = Int where 1 <= it <= max_meters

// A tube's place in its cable, or a fiber's in its tube. The color code has twelve.
pub type Position = Int where 1 <= it <= 12

pub table Ratio | outputs: Int {
  two           | 2
  four          | 4
  eight         | 8
  sixteen       | 16
  thirty_two    | 32
  sixty_four    | 64
}

pub data Cable {
  from: Name,
  to: Name,
  tubes: Position,
  fibers_per_tube: Position,
  length: Meters,
  loss: Loss? = none,  // A stretch's share of a longer cable's loss. Others go by their length.
}

pub fn Cable.far_from(self, box: Name) -> Name {
  if box == @from { @to } else { @from }
}

pub type Part =
  | port(power: Power)  // A laser in the office.
  | cable(Cable)
  | splitter(box: Name, ratio: Ratio)
  | home(box: Name, drop: Meters)  // A customer, with the drop cable from a box to their house.

// The boxes in which this part has ends.
pub fn Part.boxes(self) -> List<Name> {
  match self {
    :port(_) => [office]
    :cable(cable) => [cable.from, cable.to]
    :splitter(box, _) | :home(box, _) => [box]
  }
}

// A cable's length, or that of a home's drop.
pub fn Part.length(self) -> Meters? {
  match self {
    :cable(cable) => cable.length
    :home(_, drop) => drop
    :port(_) | :splitter(_, _) => none
  }
}

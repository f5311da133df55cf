// The parts of the network, and the boxes that they're in.
import server/store
import ./parts { Name, Part, office }

data PartIndexes { box: store.Index<Name> }

PartIndexes is store.Indexes<Name, Part> {
  fn add_keys(edit self, _name: Name, part: Part) {
    for box in part.boxes() { @box.add(box) }
  }
}

pub type Network {
  pub readonly parts: store.Table<Name, Part, store.InMemory, PartIndexes> = store.Table(),
}

pub Network is store.Tables { may edit }

pub fn Network.new() -> Network { Network {} }

// Apart from the office, a box exists for as long as it has a part in it.
pub fn Network.boxes(self) -> List<Name> {
  var boxes = Set<Name>.of([office])
  for row in @parts.all() { boxes.extend(row.value().boxes()) }
  boxes.keys().sorted()
}

test "the office is always a box, and a cable makes one at each end" {
  var network = Network()
  expect network.boxes() == ["office"]

  cable = parts.Cable { from: "p2", to: "p1", tubes: 1, fibers_per_tube: 6, length: 80 }
  network.parts.insert("c1", :cable(cable))
  expect network.boxes() == ["office", "p1", "p2"]
}

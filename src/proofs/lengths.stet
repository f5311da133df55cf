// Why no length decides whether an end has light: `max_uncut_meters` is enough to follow any uncut
// fiber to its end, however long its stretches are.
part of light

// The parts are the same, apart from their lengths and losses.
pub spec fn are_alike(first: Part?, second: Part?) -> Bool {
  match (first, second) {
    (some(:cable(a)), some(:cable(b))) => a.from == b.from and a.to == b.to
    (some(:home(a, _)), some(:home(b, _))) => a == b
    else => first == second
  }
}

// Light takes the same ways through both networks.
pub spec fn are_laid_alike(first: Network, second: Network) -> Bool {
  (every end: End {
    first.mate(end) == second.mate(end) and first.uncut_mate(end) == second.uncut_mate(end)
  }) and every name: Name { are_alike(first.parts.get(name), second.parts.get(name)) }
}

pub proof fn lengths_keep_light(first: Network, second: Network, end: End, joins_left: Joins) {
  require are_laid_alike(first, second), first.parts.size() <= max_parts
  claim expected_level(first, end, joins_left) is none
    or expected_level(second, end, joins_left) is not none

  exit = first.mate(end) else return
  lengths_keep_origin(first, second, exit)
  if joins_left > 0 and expected_origin(first, exit, max_uncut_meters) is :passed(from, _) {
    lengths_keep_light(first, second, from, joins_left - 1)
  }
}

proof fn lengths_keep_origin(first: Network, second: Network, exit: End) {
  require are_laid_alike(first, second), first.parts.size() <= max_parts
  claim match expected_origin(first, exit, max_uncut_meters) {
    :passed(from, _) =>
      expected_origin(second, exit, max_uncut_meters) is :passed(same, _) and same == from
    :laser(_) => expected_origin(second, exit, max_uncut_meters) is :laser(_)
    :nowhere => true
  }

  if entry_to(first, exit) is none { return }
  if expected_origin(first, exit, max_uncut_meters) is :nowhere { return }
  exits = stretches(first, exit, max_uncut_meters)
  stretches_are_whole(first, exit, max_uncut_meters)
  stretches_are_few(first, exits)
  origin_is_last_entry(first, exits, max_uncut_meters)
  origin_is_last_entry(second, exits, max_uncut_meters)
}

// ## The stretches of an uncut fiber

// The other end of this one's fiber, if it's on a cable.
spec fn entry_to(network: Network, exit: End) -> End? {
  some(:cable(cable)) = network.parts.get(exit.part) else return none
  End { ..exit, box: cable.far_from(exit.box) }
}

// These are where light comes out of each stretch of an uncut fiber, from the nearest to the last.
spec fn is_whole_fiber(network: Network, exits: [End]) -> Bool {
  exits.size > 0 and every i in 0..exits.size {
    exits[i].pin == exits[0].pin
      and entry_to(network, exits[i]) is some(entry)
      and network.uncut_mate(entry) == if i + 1 < exits.size { some(exits[i + 1]) } else { none }
  }
}

spec fn stretches(network: Network, exit: End, meters_left: Int) -> [End] {
  decreases meters_left

  some(:cable(cable)) = network.parts.get(exit.part) else return []
  if cable.length > meters_left { return [] }
  next = network.uncut_mate(End { ..exit, box: cable.far_from(exit.box) }) else return [exit]
  [exit] + stretches(network, next, meters_left - cable.length)
}

proof fn stretches_are_whole(network: Network, exit: End, meters_left: Int) {
  require entry_to(network, exit) is not none
  require expected_origin(network, exit, meters_left) is not :nowhere
  claim is_whole_fiber(network, stretches(network, exit, meters_left))
  claim stretches(network, exit, meters_left).first() == exit
  decreases meters_left

  some(:cable(cable)) = network.parts.get(exit.part) else return
  next = network.uncut_mate(End { ..exit, box: cable.far_from(exit.box) }) else return
  stretches_are_whole(network, next, meters_left - cable.length)
}

proof fn origin_is_last_entry(network: Network, exits: [End], meters_left: Int) {
  require is_whole_fiber(network, exits)
  claim match expected_origin(network, exits[0], meters_left) {
    :passed(from, _) => entry_to(network, exits[exits.size - 1]) == from
    :laser(_) => false
    :nowhere => not exits.size * max_meters <= meters_left <= max_uncut_meters
  }

  decreases exits.size

  some(:cable(cable)) = network.parts.get(exits[0].part) else return
  if exits.size > 1 {
    origin_is_last_entry(network, exits[1..], meters_left - cable.length)
  }
}

// A fiber that ends can't run along the same cable twice in the same direction.
proof fn stretches_are_few(network: Network, exits: [End]) {
  require is_whole_fiber(network, exits)
  claim exits.size <= 2 * network.parts.size()

  rows = network.parts.entries()
  ways = rows.map(row => (row.0, true)) + rows.map(row => (row.0, false))
  prove every i in 0..exits.size {
    every j in 0..i { way_of(network, exits[i]) != way_of(network, exits[j]) }
  } by {
    stretches_differ(network, exits, j, i)
  }

  pigeonhole(exits, exit => way_of(network, exit), ways)
}

spec fn way_of(network: Network, exit: End) -> (Name, Bool) {
  (exit.part, network.parts.get(exit.part) is some(:cable(cable)) and exit.box == cable.from)
}

proof fn stretches_differ(network: Network, exits: [End], earlier: Int, later: Int) {
  require is_whole_fiber(network, exits), 0 <= earlier < later < exits.size
  claim entry_to(network, exits[earlier]) != entry_to(network, exits[later])
  decreases exits.size - later

  if later + 1 < exits.size { stretches_differ(network, exits, earlier + 1, later + 1) }
}

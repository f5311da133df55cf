// Why it's enough to trace the homes that are downstream of a draft's steps.
part of impacts

spec fn is_fed_from(network: Network, end: End, entry: End) -> Bool {
  light.feed(network, end) is :passed(from, _) and from == entry
}

// Whatever is fed from an end in the set is in it too, unless that end is still to be visited.
spec fn is_closed(network: Network, found: Set<End>, pending: [End]) -> Bool {
  every end: End {
    if light.feed(network, end) is :passed(from, _) and found.has(from) {
      found.has(end) or pending.has(from)
    }
  }
}

spec fn has_all_affected(names: Set<Name>, network: Network, steps: [Step]) -> Bool {
  (every name: Name {
    names.has(name) or not any step in steps { step.adds_or_removes(name) }
  })
    and every end: End {
      names.has(end.part) or is_route_untouched(network, steps, end, light.max_joins)
    }
}

// A trace that starts outside a closed set never enters it.
proof fn outside_is_untouched(
  network: Network,
  steps: [Step],
  found: Set<End>,
  end: End,
  joins_left: Joins,
) {
  require is_closed(network, found, [])
  require every other: End {
    found.has(other) or not any step in steps { step.touches(other) }
  }

  claim found.has(end) or is_route_untouched(network, steps, end, joins_left)

  if joins_left > 0 and light.feed(network, end) is :passed(from, _) {
    outside_is_untouched(network, steps, found, from, joins_left - 1)
  }
}

proof fn untouched_keeps_level(
  recorded: Network,
  drafted: Network,
  steps: [Step],
  end: End,
  joins_left: Joins,
) {
  require drafted.differs_only_by(recorded, steps)
  claim if is_route_untouched(recorded, steps, end, joins_left) {
    light.expected_level(drafted, end, joins_left)
      == light.expected_level(recorded, end, joins_left)
  }

  if joins_left > 0 and is_route_untouched(recorded, steps, end, joins_left) {
    if light.feed(recorded, end) is :passed(from, _) {
      untouched_keeps_level(recorded, drafted, steps, from, joins_left - 1)
    }
  }
}

proof fn left_alone_keeps_level(recorded: Network, drafted: Network, steps: [Step], home: Name) {
  require drafted.differs_only_by(recorded, steps), is_left_alone(recorded, steps, home)
  claim light.level_at_home(drafted, home) == light.level_at_home(recorded, home)

  if recorded.parts.get(home) is some(:home(box, _)) {
    end = End { part: home, box, pin: :only }
    untouched_keeps_level(recorded, drafted, steps, end, light.max_joins)
  }
}

proof fn other_is_unharmed(
  recorded: Network,
  drafted: Network,
  steps: [Step],
  affected: Set<Name>,
  home: Name,
) {
  require drafted.differs_only_by(recorded, steps), has_all_affected(affected, recorded, steps)
  claim affected.has(home) or is_unharmed(recorded, drafted, steps, home)

  if not affected.has(home) { left_alone_keeps_level(recorded, drafted, steps, home) }
}

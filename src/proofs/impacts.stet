// Why it's enough to trace the homes that are downstream of a draft's steps.
part of impacts

spec fn is_fed_from(network: Network, end: End, entry: End) -> Bool {
  light.feed(network, end) is :passed(from, _) and from == entry
}

// Whatever is fed from an end in the set is in it too, unless that end is still to be visited.
spec fn is_closed(network: Network, found: Set<End>, pending: [End]) -> Bool {
  every end: End {
    if light.feed(network, end) is :passed(from, _) and found.has(from) {
      found.has(end) or pending.has(from)
    }
  }
}

// A trace that starts outside a closed set never enters it.
proof fn outside_is_untouched(
  network: Network,
  touched: [End],
  found: Set<End>,
  end: End,
  hops: Int,
) {
  require is_closed(network, found, []), every other in touched { found.has(other) }
  claim found.has(end) or is_untouched_for(network, touched, end, hops)

  if hops > 0 and light.feed(network, end) is :passed(from, _) {
    outside_is_untouched(network, touched, found, from, hops - 1)
  }
}

// ## Part of a draft

proof fn fewer_steps_touch_less(steps: [Step], done: Size) {
  require done <= steps.size
  claim every end in touched_by(steps[..done]) { touched_by(steps).has(end) }

  if done > 0 { fewer_steps_touch_less(steps[1..], done - 1) }
}

proof fn untouched_by_fewer(network: Network, touched: [End], fewer: [End], end: End, hops: Int) {
  require every other in fewer { touched.has(other) }
  claim if is_untouched_for(network, touched, end, hops) {
    is_untouched_for(network, fewer, end, hops)
  }

  if hops > 0 and light.feed(network, end) is :passed(from, _) {
    untouched_by_fewer(network, touched, fewer, from, hops - 1)
  }
}

proof fn left_alone_by_fewer(recorded: Network, steps: [Step], done: Size, home: Name) {
  require is_left_alone(recorded, steps, home), done <= steps.size
  claim is_left_alone(recorded, steps[..done], home)

  fewer_steps_touch_less(steps, done)
  if recorded.parts.get(home) is some(:home(box, _)) {
    end = End { part: home, box, pin: :only }
    untouched_by_fewer(recorded, touched_by(steps), touched_by(steps[..done]), end, max_hops)
  }
}

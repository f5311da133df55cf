// Why it's enough to trace the homes that are downstream of a draft's steps.
part of downstream

spec fn is_fed_from(network: Network, end: End, entry: End) -> Bool {
  light.feed(network, end) is :passed(from, _) and from == entry
}

// Whatever is fed from an end in the set is in it too, unless that end is still to be visited.
spec fn is_closed(network: Network, found: Set<End>, pending: [End]) -> Bool {
  every end: End {
    if light.feed(network, end) is :passed(from, _) and found.has(from) {
      found.has(end) or pending.has(from)
    }
  }
}

// A trace that starts outside a closed set never enters it.
proof fn outside_is_untouched(
  network: Network,
  touched: Touched,
  found: Set<End>,
  end: End,
  hops: Int,
) {
  require network.is_sound(), is_closed(network, found, [])
  require every other: End {
    if touched.has(other) and network.has_end(other) { found.has(other) }
  }

  claim found.has(end)
    or is_untouched_for(network, touched, end, hops)
    or (touched.has(end) and not network.has_end(end))

  if hops > 0 and light.feed(network, end) is :passed(from, _) {
    outside_is_untouched(network, touched, found, from, hops - 1)
  }
}

proof fn corrections_reach_no_others(network: Network, corrected: [Name], found: Set<End>) {
  spec covers = network.is_sound() and is_closed(network, found, []) and every end: End {
    if corrected.has(end.part) and network.has_end(end) { found.has(end) }
  }

  claim every home: Name {
    if covers and passes_through(network, home, corrected) {
      any end in found { end.part == home }
    }
  } by {
    if network.parts.get(home) is some(:home(box, _)) {
      start = End { part: home, box, pin: :only }
      outside_is_untouched(network, Touched { parts: corrected }, found, start, max_hops)
    }
  }
}

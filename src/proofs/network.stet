// Why a new box does just what its step says, and leaves the network sound.
part of network

spec fn Network.joined_to(self, end: End) -> End? { @joins.get(end.key()) }

// Each join has both of its rows, the new stretch has none yet, and the cable's are on its own
// ends.
spec fn can_relabel(network: Network, tap: Tap) -> Bool {
  tap.name != tap.new_name and every end: End {
    if network.joined_to(end) is some(mate) {
      network.joined_to(mate) == end
        and mate != end
        and end.part != tap.new_name
        and if end.part == tap.name { end.fits(:cable(tap.cable)) }
    }
  }
}

spec fn relabeled(tap: Tap, done: [End], end: End) -> End {
  if done.has(end) { End { ..end, part: tap.new_name } } else { end }
}

// The joins of these ends have moved to the new stretch, and no others have changed.
spec fn has_relabeled(now: Network, was: Network, tap: Tap, done: [End]) -> Bool {
  every end: End {
    earlier = if end.part == tap.new_name and done.has(End { ..end, part: tap.name }) {
      End { ..end, part: tap.name }
    } else {
      end
    }

    if done.has(end) {
      now.joined_to(end) is none
    } else {
      now.joined_to(end) == was.joined_to(earlier).map(mate => relabeled(tap, done, mate))
    }
  }
}

spec fn has_relabeled_all(now: Network, was: Network, tap: Tap) -> Bool {
  every end: End {
    is_far = end.box == tap.far_box()
    earlier = if is_far and end.part == tap.new_name { End { ..end, part: tap.name } } else { end }
    if tap.end_after(end) != end {
      now.joined_to(end) is none
    } else {
      now.joined_to(end) == was.joined_to(earlier).map(mate => tap.end_after(mate))
    }
  }
}

// What's known of a box that the network allows, before it's there.
pub proof fn box_is_new(network: Network, tap: Tap) {
  require network.is_sound(), network.allows(:add_box(tap))
  claim tap.name != tap.new_name and tap.near_box != tap.far_box()
  claim tap.box != tap.near_box and tap.box != tap.far_box()
  claim every end: End {
    if network.has_end(end) { end.box != tap.box and end.part != tap.new_name }
  }
}

// The far box's passage has the new name, and the new box has its own.
spec fn has_passages(now: Network, was: Network, tap: Tap) -> Bool {
  every end: End {
    if end.box == tap.box {
      now.uncut_mate(end) == tap.passage().other_side(end)
    } else if tap.end_after(end) != end {
      now.uncut_mate(end) is none
    } else {
      now.uncut_mate(end) == was.uncut_mate(tap.end_before(end)).map(mate => tap.end_after(mate))
    }
  }
}

proof fn box_is_added(was: Network, now: Network, tap: Tap) {
  claim if was.is_sound()
      and was.allows(:add_box(tap))
      and has_relabeled_all(now, was, tap)
      and has_passages(now, was, tap)
      and now.parts.size() <= max_parts
      and (every name: Name {
        now.parts.get(name) == Step.add_box(tap).part_after(name, was.parts.get(name))
      }) {
    now.is_after(was, :add_box(tap)) and now.is_sound()
  }

  if was.is_sound() and was.allows(:add_box(tap)) { box_is_new(was, tap) }
}

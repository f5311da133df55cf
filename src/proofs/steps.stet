// Why a home that's left alone keeps its light through each step, even one that renames its cable.
part of harm

// The first `done` steps have made `now`. Whoever the draft leaves alone still has their light, and
// is left alone by the rest of it.
pub spec fn keeps_others_so_far(
  recorded: Network,
  now: Network,
  steps: [Step],
  done: Size,
) -> Bool {
  done <= steps.size and every home: Name {
    if is_left_alone(recorded, steps, home) { is_kept(recorded, steps, now, steps[done..], home) }
  }
}

// For a home that `steps` leave alone, when only the `rest` of them are still to be done.
spec fn is_kept(was: Network, steps: [Step], now: Network, rest: [Step], home: Name) -> Bool {
  is_left_alone(now, rest, home)
    and keeps_light(was, now, steps, home)
    and (passes_through(was, home, corrected_by(steps))
      or not passes_through(now, home, corrected_by(rest)))
}

spec fn is_done(before: Network, after: Network, step: Step) -> Bool {
  before.is_sound() and after.is_sound() and before.allows(step) and after.is_after(before, step)
}

pub proof fn step_keeps_others(
  recorded: Network,
  before: Network,
  after: Network,
  steps: [Step],
  done: Size,
) {
  require done < steps.size
  claim if is_done(before, after, steps[done])
      and keeps_others_so_far(recorded, before, steps, done) {
    keeps_others_so_far(recorded, after, steps, done + 1)
  }

  if is_done(before, after, steps[done]) {
    prove every home: Name {
      if is_left_alone(before, steps[done..], home) {
        is_kept(before, steps[done..], after, steps[done + 1..], home)
      }
    } by {
      step_keeps_home(before, after, steps[done..], home)
    }
  }
}

proof fn step_keeps_home(before: Network, after: Network, steps: [Step], home: Name) {
  require steps.size > 0, is_done(before, after, steps[0])
  claim if is_left_alone(before, steps, home) { is_kept(before, steps, after, steps[1..], home) }

  if not is_left_alone(before, steps, home) { return }
  some(:home(box, _)) = before.parts.get(home) else return
  end = End { part: home, box, pin: :only }
  spliced = Touched { ends: touched_by(steps) }
  spliced_later = Touched { ends: touched_by(steps[1..]) }
  corrected = Touched { parts: corrected_by(steps) }
  corrected_later = Touched { parts: corrected_by(steps[1..]) }
  is_corrected = passes_through(before, home, corrected.parts)
  if steps[0] is :add_box(tap) {
    box_keeps_level(before, after, tap, end, light.max_joins)
    box_keeps_route(before, after, tap, spliced, spliced_later, end, max_hops)
    if not is_corrected {
      box_keeps_route(before, after, tap, corrected, corrected_later, end, max_hops)
    }
  } else if steps[0] is :correct(correction) {
    correction_keeps_links(before, after, correction, corrected)
    light.lengths_keep_light(before, after, end, light.max_joins)
    light.lengths_keep_light(after, before, end, light.max_joins)
    lengths_keep_route(before, after, spliced, end, max_hops)
    if not is_corrected {
      untouched_keeps_level(before, after, corrected, end, light.max_joins)
      untouched_keeps_route(before, after, corrected, corrected, corrected_later, end, max_hops)
    }
  } else {
    other_step_keeps_links(before, after, steps[0], spliced)
    untouched_keeps_level(before, after, spliced, end, light.max_joins)
    untouched_keeps_route(before, after, spliced, spliced, spliced_later, end, max_hops)
    untouched_keeps_route(before, after, spliced, corrected, corrected_later, end, max_hops)
  }
}

proof fn untouched_for_fewer_hops(
  network: Network,
  touched: Touched,
  end: End,
  hops: Int,
  fewer: Int,
) {
  claim if fewer <= hops and is_untouched_for(network, touched, end, hops) {
    is_untouched_for(network, touched, end, fewer)
  }

  if hops > 0 and light.feed(network, end) is :passed(from, _) {
    untouched_for_fewer_hops(network, touched, from, hops - 1, fewer - 1)
  }
}

// ## Any step but a new box

// An end that isn't touched has the same link as it did, and that's to the same part. Only a
// touched part may have a new length.
spec fn keeps_links(before: Network, after: Network, touched: Touched) -> Bool {
  every end: End {
    if not touched.has(end) {
      after.link(end) == before.link(end)
        and after.uncut_mate(end) == before.uncut_mate(end)
        and (if before.uncut_mate(end) is some(mate) { before.mate(end) == mate })
        and if before.mate(end) is some(mate) {
          (was, now) = (before.parts.get(mate.part), after.parts.get(mate.part))
          now == was or (touched.parts.has(mate.part) and light.are_alike(was, now))
        }
    }
  }
}

proof fn other_step_keeps_links(before: Network, after: Network, step: Step, touched: Touched) {
  require is_done(before, after, step), step is not :add_box(_), step is not :correct(_)
  require if step is :join(first, second) | :cut(first, second) {
    touched.has(first) and touched.has(second)
  }

  claim keeps_links(before, after, touched)
}

proof fn correction_keeps_links(
  before: Network,
  after: Network,
  correction: Correction,
  touched: Touched,
) {
  require is_done(before, after, :correct(correction)), touched.parts.has(correction.name)
  claim keeps_links(before, after, touched)
  claim light.are_laid_alike(before, after) and light.are_laid_alike(after, before)
}

proof fn lengths_keep_route(
  before: Network,
  after: Network,
  touched: Touched,
  end: End,
  hops: Int,
) {
  require light.are_laid_alike(before, after)
  claim is_untouched_for(after, touched, end, hops) == is_untouched_for(before, touched, end, hops)

  if hops > 0 and light.feed(before, end) is :passed(from, _) {
    lengths_keep_route(before, after, touched, from, hops - 1)
  }
}

// A route that the step doesn't touch goes on avoiding whatever it avoided.
proof fn untouched_keeps_route(
  before: Network,
  after: Network,
  touched: Touched,
  avoided: Touched,
  later: Touched,
  end: End,
  hops: Int,
) {
  require keeps_links(before, after, touched)
  require every other: End {
    if later.has(other) { avoided.has(other) }
  }

  claim if is_untouched_for(before, touched, end, hops)
      and is_untouched_for(before, avoided, end, hops) {
    is_untouched_for(after, later, end, hops)
  }

  if hops > 0 and light.feed(before, end) is :passed(from, _) {
    untouched_keeps_route(before, after, touched, avoided, later, from, hops - 1)
  }
}

// `hops` is how many are still known to be untouched when the fiber's origin is reached.
proof fn untouched_keeps_origin(
  before: Network,
  after: Network,
  touched: Touched,
  end: End,
  meters_left: Int,
  hops: Int,
) {
  require keeps_links(before, after, touched), meters_left > 0, hops > 0
  require is_untouched_for(before, touched, end, meters_left + hops)
  claim if before.mate(end) is some(exit) {
    origin = light.expected_origin(before, exit, meters_left)
    light.expected_origin(after, exit, meters_left) == origin
      and if origin is :passed(from, _) { is_untouched_for(before, touched, from, hops) }
  }

  decreases meters_left

  exit = before.mate(end) else return
  :passed(entry, _) = light.origin(before, exit) else return
  untouched_for_fewer_hops(before, touched, entry, meters_left + hops - 1, hops)
  prove not touched.has(entry)
  some(:cable(cable)) = before.parts.get(exit.part) else return
  left = meters_left - cable.length
  if left > 0 {
    untouched_keeps_origin(before, after, touched, entry, left, hops)
  }
}

proof fn untouched_keeps_level(
  before: Network,
  after: Network,
  touched: Touched,
  end: End,
  joins_left: Joins,
) {
  require keeps_links(before, after, touched)
  require is_untouched_for(before, touched, end, joins_left * max_uncut_meters + 1)
  claim light.expected_level(after, end, joins_left)
    == light.expected_level(before, end, joins_left)

  if joins_left == 0 { return }
  untouched_keeps_origin(
    before,
    after,
    touched,
    end,
    max_uncut_meters,
    (joins_left - 1) * max_uncut_meters + 1,
  )
  exit = before.mate(end) else return
  if light.expected_origin(before, exit, max_uncut_meters) is :passed(from, _) {
    untouched_keeps_level(before, after, touched, from, joins_left - 1)
  }
}

// ## A new box

spec fn origin_after(tap: Tap, origin: light.Origin) -> light.Origin {
  if origin is :passed(from, loss) { :passed(tap.end_after(from), loss) } else { origin }
}

proof fn box_keeps_link(before: Network, after: Network, tap: Tap, end: End) {
  require is_done(before, after, :add_box(tap)), before.has_end(end)
  claim after.mate(tap.end_after(end)) == before.mate(end).map(mate => tap.end_after(mate))
  claim after.uncut_mate(tap.end_after(end))
    == before.uncut_mate(end).map(mate => tap.end_after(mate))
  claim if before.mate(end) is some(mate) { before.has_end(mate) }
  claim if before.uncut_mate(end) is some(mate) { before.has_end(mate) }
  claim tap.end_before(tap.end_after(end)) == end

  box_is_new(before, tap)
}

// The two stretches are as long as the cable was, and lose as much.
proof fn box_keeps_origin(before: Network, after: Network, tap: Tap, exit: End, meters_left: Int) {
  require is_done(before, after, :add_box(tap)), before.has_end(exit)
  claim light.expected_origin(after, tap.end_after(exit), meters_left)
    == origin_after(tap, light.expected_origin(before, exit, meters_left))
  claim if light.expected_origin(before, exit, meters_left) is :passed(from, _) {
    before.has_end(from)
  }

  decreases meters_left

  box_is_new(before, tap)
  some(:cable(cable)) = before.parts.get(exit.part) else return
  entry = End { ..exit, box: cable.far_from(exit.box) }
  box_keeps_link(before, after, tap, entry)
  if cable.length <= meters_left and before.uncut_mate(entry) is some(next) {
    box_keeps_origin(before, after, tap, next, meters_left - cable.length)
  }

  if exit.part == tap.name {
    near = End { ..exit, box: tap.box }
    far = End { ..near, part: tap.new_name }
    prove after.uncut_mate(near) == far and after.uncut_mate(far) == near
  }
}

proof fn box_keeps_level(before: Network, after: Network, tap: Tap, end: End, joins_left: Joins) {
  require is_done(before, after, :add_box(tap)), before.has_end(end)
  claim light.expected_level(after, tap.end_after(end), joins_left)
    == light.expected_level(before, end, joins_left)

  box_keeps_link(before, after, tap, end)
  exit = before.mate(end) else return
  box_keeps_origin(before, after, tap, exit, max_uncut_meters)
  if joins_left > 0 and light.expected_origin(before, exit, max_uncut_meters) is :passed(from, _) {
    box_keeps_level(before, after, tap, from, joins_left - 1)
  }
}

// A hop from the new box stays on what was one cable, and any other follows the old route.
proof fn box_keeps_hop(before: Network, after: Network, tap: Tap, end: End) {
  require is_done(before, after, :add_box(tap))
  claim if light.feed(after, end) is :passed(from, _) {
    if end.box == tap.box {
      tap.end_before(from) == tap.end_before(end)
    } else {
      light.feed(before, tap.end_before(end)) is :passed(earlier, _)
        and earlier == tap.end_before(from)
    }
  }

  box_is_new(before, tap)
}

proof fn box_keeps_route(
  before: Network,
  after: Network,
  tap: Tap,
  touched: Touched,
  later: Touched,
  end: End,
  hops: Int,
) {
  require is_done(before, after, :add_box(tap)),
    is_untouched_for(before, touched, tap.end_before(end), hops)
  require every other: End {
    if later.has(other) { touched.has(tap.end_before(other)) }
  }

  claim is_untouched_for(after, later, end, hops)

  untouched_for_fewer_hops(before, touched, tap.end_before(end), hops, hops - 1)
  box_keeps_hop(before, after, tap, end)
  if hops > 0 and light.feed(after, end) is :passed(from, _) {
    box_keeps_route(before, after, tap, touched, later, from, hops - 1)
  }
}

// Why a home is left alone by a step that touches no end, and by any part of a draft that leaves it
// alone.
part of guarantees

proof fn nothing_is_touched(network: Network, touched: Touched, end: End, hops: Int) {
  require touched.ends.is_empty(), touched.parts.is_empty()
  claim is_untouched_for(network, touched, end, hops)

  if hops > 0 and light.feed(network, end) is :passed(from, _) {
    nothing_is_touched(network, touched, from, hops - 1)
  }
}

// ## Part of a draft

proof fn fewer_steps_touch_less(steps: [Step], done: Size) {
  require done <= steps.size
  claim every end in touched_by(steps[..done]) { touched_by(steps).has(end) }

  if done > 0 { fewer_steps_touch_less(steps[1..], done - 1) }
}

proof fn untouched_by_fewer(
  network: Network,
  touched: Touched,
  fewer: Touched,
  end: End,
  hops: Int,
) {
  require every other: End {
    if fewer.has(other) { touched.has(other) }
  }

  claim if is_untouched_for(network, touched, end, hops) {
    is_untouched_for(network, fewer, end, hops)
  }

  if hops > 0 and light.feed(network, end) is :passed(from, _) {
    untouched_by_fewer(network, touched, fewer, from, hops - 1)
  }
}

proof fn left_alone_by_fewer(recorded: Network, steps: [Step], done: Size, home: Name) {
  require is_left_alone(recorded, steps, home), done <= steps.size
  claim is_left_alone(recorded, steps[..done], home)

  fewer_steps_touch_less(steps, done)
  if recorded.parts.get(home) is some(:home(box, _)) {
    end = End { part: home, box, pin: :only }
    (all, fewer) = (touched_by(steps), touched_by(steps[..done]))
    untouched_by_fewer(recorded, Touched { ends: all }, Touched { ends: fewer }, end, max_hops)
  }
}

// Finds what's spare in each box that the search in spares.stet comes to.
import ./ends { End, FiberSet }
import ./light
import ./network { Network }
import ./parts { Db, Name }

// An end that's lit by a splitter's output, either right there or through cables, and isn't too
// strong for a home. It's free, or takes a cut that leaves nothing but free fiber beyond it.
pub data Source { end: End, level: Db, cuts: Int = 0 }

// The way that a path could go from one join to the next, along a fiber that's free at both ends.
// That may already be joined through other boxes. Each of the leg's ends is free, or takes a cut.
pub data Leg { near: End, far: End, loss: Db, cuts: Int = 0 }

// A place where a path can get on or off a fiber. Where that's uncut, `end` is the side that faces
// the fiber's first stop. `loss` counts from that stop too.
pub data Stop { end: End, loss: Db }

// A fiber that's free at both ends, and passes through boxes uncut. The first and last stops are
// its ends. There's a leg between any two, which is too many to list.
pub data UncutFiber { stops: List<Stop> }

pub fn UncutFiber.cuts_at(self, stop: Int) -> Int {
  if 0 < stop < @stops.size - 1 { 1 } else { 0 }
}

pub fn UncutFiber.loss_between(self, first: Int, second: Int) -> Db {
  (@stops[first].loss - @stops[second].loss).abs()
}

pub fn UncutFiber.leg(self, network: Network, near: Int, far: Int) -> Leg {
  earlier = @stops[min(near, far)].end
  start = network.uncut_mate(earlier) else earlier
  finish = @stops[max(near, far)].end
  (loss, cuts) = (@loss_between(near, far), @cuts_at(near) + @cuts_at(far))
  if near < far { return Leg { near: start, far: finish, loss, cuts } }
  Leg { near: finish, far: start, loss, cuts }
}

fn UncutFiber.runs_with(self, other: UncutFiber) -> Bool {
  @stops.size == other.stops.size and every index, stop in @stops {
    stop.end.box == other.stops[index].end.box and stop.loss == other.stops[index].loss
  }
}

// What a path can use in one box.
pub data Survey {
  source: Source? = none,         // The best one.
  legs: Map<Name, Leg> = Map(),   // The best that needs no cut, to each other box.
  fiber_indexes: List<Int> = [],  // Which of `Surveyor.uncut_fibers` stop here.
}

// The strongest is best, then one that needs no cut, and then the first that `show` would list.
fn Survey.offer(edit self, source: Source) {
  if light.strength(source.level) is :too_strong { return }
  if @source is some(best) and best.rank() <= source.rank() { return }
  @source = source
}

fn Source.rank(self) -> (Db, Int, ends.Key) { (-@level, @cuts, @end.key()) }

// Keeps what it finds, so that a fiber isn't followed again from every box that it passes through.
pub type Surveyor {
  network: read Network,
  meter: light.Meter,

  // A survey is complete once its box is in `visited`. Until then it has what others have found.
  pub readonly surveys: Map<Name, Survey> = Map(),
  pub readonly uncut_fibers: List<UncutFiber> = [],
  visited: Set<Name> = Set(),
  followed: Map<Name, FiberSet> = Map(),  // The uncut fibers that have been followed, by box.
  input_levels: Map<End, Db?> = Map(),    // The light that goes into each splitter.
}

pub fn Surveyor.new(network: Network) -> Surveyor {
  Surveyor { network, meter: light.Meter(network) }
}

pub fn Surveyor.visit(edit self, box: Name) {
  if not @visited.add(box) { return }
  var found = Survey {}
  for (name, part) in @network.parts_in(box) {
    for end in ends.of_part(name, part, box) {
      if @network.link(end) is some(link) {
        if link.is_uncut and not @has_followed(end) { @survey_uncut(end, link.mate) }
        continue
      }

      Walk { far_side, stops } = walk_from(@network, end)
      @note_stops(far_side, stops)
      match far_side {
        :splitter(input, loss) =>
          found.offer(Source { end, level: (@level_into(input) else continue) - loss })
        :free_end(leg) => {
          edit best = found.legs.get_or_insert(leg.far.box, leg)
          if leg.loss < best.loss { best = leg }
        }
        :unusable => {}
      }
    }
  }

  edit survey = @surveys.get_or_insert(box, Survey {})
  if found.source is some(source) { survey.offer(source) }
  survey.legs = found.legs
}

// A fiber that a path may use has a free end, from which its stops are noted. Any other is only
// marked, so that it's left alone.
fn Surveyor.survey_uncut(edit self, end: End, mate: End) {
  for side in [end, mate] {
    walk = walk_from(@network, side)
    if walk.far_side is :free_end(leg) {
      Walk { far_side, stops } = walk_from(@network, leg.far)
      return @note_stops(far_side, stops)
    }

    for stop in walk.stops { @mark_followed(stop.end) }
  }

  @mark_followed(end)
}

// After a walk from a free end, adds what a cut would give to the survey of each box on the way.
fn Surveyor.note_stops(edit self, far_side: FarSide, take stops: List<Stop>) {
  if stops.is_empty() or (@has_followed(stops[0].end) and far_side is :free_end(_)) { return }
  for stop in stops { @mark_followed(stop.end) }
  match far_side {
    :splitter(input, loss) => {
      level = (@level_into(input) else return) - loss
      for stop in stops {
        end = @network.mate(stop.end) else panic("an uncut end has a mate")
        source = Source { end, level: level + stop.loss, cuts: 1 }
        @surveys.get_or_insert(end.box, Survey {}).offer(source)
      }
    }
    :free_end(leg) => {
      stops.insert(0, Stop { end: leg.near, loss: 0 })
      stops.push(Stop { end: leg.far, loss: leg.loss })
      @add_uncut_fiber(UncutFiber { stops })
    }
    :unusable => {}
  }
}

// Most of a cable's fibers run together, and only the first of those could be chosen.
fn Surveyor.add_uncut_fiber(edit self, take fiber: UncutFiber) {
  if @uncut_fibers.last() is some(last) and last.runs_with(fiber) { return }
  for stop in fiber.stops {
    @surveys.get_or_insert(stop.end.box, Survey {}).fiber_indexes.push(@uncut_fibers.size)
  }

  @uncut_fibers.push(fiber)
}

fn Surveyor.has_followed(self, end: End) -> Bool {
  @followed.get(end.box) is some(fibers) and fibers.has(end.pin)
}

fn Surveyor.mark_followed(edit self, end: End) {
  @followed.get_or_insert(end.box, FiberSet {}).add(end.pin)
}

fn Surveyor.level_into(edit self, input: End) -> Db? {
  @input_levels.get_or_insert_by(input, () => @meter.level_into(input))
}

// What's behind an end, and the stops on the way there at which its fiber is uncut.
data Walk { far_side: FarSide, stops: List<Stop> }

type FarSide = splitter(input: End, loss: Db) | free_end(Leg) | unusable

// Follows an end through cables, and through their joins and uncut boxes.
fn walk_from(network: Network, near: End) -> Walk {
  var at = near, loss: Db = 0, stops = List<Stop>()
  loop {
    :passed(far, part_loss) = light.origin(network, at) else break
    loss += part_loss
    if far.pin is :input { return Walk { far_side: :splitter(far, loss), stops } }
    link = network.link(far)
      else return Walk { far_side: :free_end(Leg { near, far, loss }), stops }
    if link.mate == near { break }  // It's a ring.
    if link.is_uncut { stops.push(Stop { end: far, loss }) } else { loss += light.join_loss }
    at = link.mate
  }

  Walk { far_side: :unusable, stops }
}

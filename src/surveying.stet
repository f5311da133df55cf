// Finds what's spare in each box that the search in spares.stet comes to.
import ./ends { End, Fibers }
import ./light
import ./network { Network }
import ./parts { Db, Name }

// An end that's lit by a splitter's output, either right there or through cables, and isn't too
// strong for a home. It's free, or takes a cut that leaves nothing but free fiber beyond it.
pub data Source { end: End, level: Db, cuts: Int = 0 }

// A piece of a fiber that's free at both ends. It may already be joined through other boxes on the
// way. Each of its own ends is free, or takes a cut.
pub data Strand { near: End, far: End, loss: Db, cuts: Int = 0 }

// A place where a path can get on or off a fiber. Where that's uncut, `end` is the side that faces
// the fiber's first stop. `loss` counts from that stop too.
pub data Stop { end: End, loss: Db }

// A fiber that's free at both ends, and passes through boxes uncut. The first and last stops are
// its ends. There's a strand between any two, which is too many to list.
pub data Fiber { stops: List<Stop> }

pub fn Fiber.cuts_at(self, stop: Int) -> Int {
  if 0 < stop < @stops.size - 1 { 1 } else { 0 }
}

pub fn Fiber.loss_between(self, first: Int, second: Int) -> Db {
  (@stops[first].loss - @stops[second].loss).abs()
}

pub fn Fiber.strand(self, network: Network, near: Int, far: Int) -> Strand {
  earlier = @stops[min(near, far)].end
  start = network.uncut_mate(earlier) else earlier
  finish = @stops[max(near, far)].end
  (loss, cuts) = (@loss_between(near, far), @cuts_at(near) + @cuts_at(far))
  if near < far { return Strand { near: start, far: finish, loss, cuts } }
  Strand { near: finish, far: start, loss, cuts }
}

fn Fiber.runs_with(self, other: Fiber) -> Bool {
  @stops.size == other.stops.size and every index, stop in @stops {
    stop.end.box == other.stops[index].end.box and stop.loss == other.stops[index].loss
  }
}

// The box's best source, its best whole fiber to each other box, and the positions in
// `Surveyor.fibers` of those that stop in it.
pub data Survey {
  source: Source? = none,
  strands: Map<Name, Strand> = Map(),
  fibers: List<Int> = [],
}

// The strongest is best, then one that needs no cut, and then the first that `show` would list.
fn Survey.offer(edit self, source: Source) {
  if light.strength(source.level) is :too_strong { return }
  if @source is some(best) and best.rank() <= source.rank() { return }
  @source = source
}

fn Source.rank(self) -> (Db, Int, ends.Key) { (-@level, @cuts, @end.key()) }

// Keeps what it finds, so that a fiber isn't followed again from every box that it passes through.
pub type Surveyor {
  network: read Network,
  meter: light.Meter,

  // A survey is complete once its box is in `visited`. Until then it has what others have found.
  pub readonly surveys: Map<Name, Survey> = Map(),
  pub readonly fibers: List<Fiber> = [],
  visited: Set<Name> = Set(),
  followed: Map<Name, Fibers> = Map(),  // The uncut fibers that have been followed, by box.
  input_levels: Map<End, Db?> = Map(),  // The light that goes into each splitter.
}

pub fn Surveyor.new(network: Network) -> Surveyor {
  Surveyor { network, meter: light.Meter(network) }
}

pub fn Surveyor.visit(edit self, box: Name) {
  if not @visited.add(box) { return }
  var found = Survey {}
  for (name, part) in @network.parts_in(box) {
    for end in ends.of_part(name, part, box) {
      if @network.link(end) is some(link) {
        if link.is_uncut and not @has_followed(end) { @follow_both_ways(end, link.mate) }
        continue
      }

      match @follow_from_free_end(end) {
        :splitter(input, loss) =>
          found.offer(Source { end, level: (@level_into(input) else continue) - loss })
        :strand(strand) => {
          edit best = found.strands.get_or_insert(strand.far.box, strand)
          if strand.loss < best.loss { best = strand }
        }
        :unusable => {}
      }
    }
  }

  edit survey = @surveys.get_or_insert(box, Survey {})
  if found.source is some(source) { survey.offer(source) }
  survey.strands = found.strands
}

// A fiber that a path may use has a free end. Any other is only marked, so that it's left alone.
fn Surveyor.follow_both_ways(edit self, end: End, mate: End) {
  for side in [end, mate] {
    var uncut = List<Stop>()
    if follow(@network, side, edit uncut) is :strand(strand) {
      _ = @follow_from_free_end(strand.far)
      return
    }

    for stop in uncut { @mark_followed(stop.end) }
  }

  @mark_followed(end)
}

// Also tells each box where the fiber is uncut what a cut there would give.
fn Surveyor.follow_from_free_end(edit self, start: End) -> Spare {
  var uncut = List<Stop>()
  spare = follow(@network, start, edit uncut)
  if uncut.is_empty() or (@has_followed(uncut[0].end) and spare is :strand(_)) { return spare }
  for stop in uncut { @mark_followed(stop.end) }
  match spare {
    :splitter(input, loss) => {
      level = (@level_into(input) else return spare) - loss
      for stop in uncut {
        end = @network.mate(stop.end) else panic("an uncut end has a mate")
        source = Source { end, level: level + stop.loss, cuts: 1 }
        @surveys.get_or_insert(end.box, Survey {}).offer(source)
      }
    }
    :strand(strand) => {
      uncut.insert(0, Stop { end: start, loss: 0 })
      uncut.push(Stop { end: strand.far, loss: strand.loss })
      @add_fiber(Fiber { stops: uncut })
    }
    :unusable => {}
  }

  spare
}

// Most of a cable's fibers run together, and only the first of those could be chosen.
fn Surveyor.add_fiber(edit self, take fiber: Fiber) {
  if @fibers.last() is some(last) and last.runs_with(fiber) { return }
  for stop in fiber.stops {
    @surveys.get_or_insert(stop.end.box, Survey {}).fibers.push(@fibers.size)
  }

  @fibers.push(fiber)
}

fn Surveyor.has_followed(self, end: End) -> Bool {
  @followed.get(end.box) is some(fibers) and fibers.has(end.pin)
}

fn Surveyor.mark_followed(edit self, end: End) {
  @followed.get_or_insert(end.box, Fibers {}).add(end.pin)
}

fn Surveyor.level_into(edit self, input: End) -> Db? {
  @input_levels.get_or_insert_by(input, () => @meter.level_into(input))
}

type Spare = splitter(input: End, loss: Db) | strand(Strand) | unusable

// Follows an end through cables, to see what's behind it. `uncut` gets the stops on the way.
fn follow(network: Network, near: End, edit uncut: List<Stop>) -> Spare {
  var at = near, loss: Db = 0
  loop {
    :passed(far, part_loss) = light.origin(network, at) else return :unusable
    loss += part_loss
    if far.pin is :input { return :splitter(far, loss) }
    link = network.link(far) else return :strand(Strand { near, far, loss })
    if link.mate == near { return :unusable }  // It's a ring.
    if link.is_uncut { uncut.push(Stop { end: far, loss }) } else { loss += light.join_loss }
    at = link.mate
  }
}

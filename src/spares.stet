// Finds a spare path for a home: from a splitter output that has light to spare, along fibers that
// nobody uses. A fiber that's lit straight from a port isn't offered, since one home would then
// take the whole port. Nor is one that's too strong for a home, which is meant for other splitters.
import ./downstream
import ./ends { End }
import ./harm
import ./light
import ./network { Network, Step }
import ./outcomes
import ./parts { Db, Name }
import ./refusal { Refusal }
import ./surveying { Leg, Surveyor, UncutFiber }

// The joins are in the order that the light takes, each after the cuts that it needs. `level` is
// what the home would get.
pub data Suggestion { steps: List<Step>, level: Db }

// Of the paths that bring a usable level, this has the fewest joins, then the most light, and then
// the fewest cuts.
pub fn suggest(network: Network, home: Name) -> Suggestion {
  // **Suggestions.** A path cuts only uncut fibers, and joins no end that was joined. The level
  // that it promises is the one that the home would get, and makes a working line.
  claim if succeeds and network.is_sound() {
    every step in result.steps { spares_joins(network, step) }
  }

  // It touches no fiber that leads on to another home, a splitter's input or a port, lit or dark.
  claim if succeeds and network.is_sound() {
    every end: End {
      if end.part != home and end.pin is :only | :input {
        harm.is_route_untouched(network, harm.touched_by(result.steps), end)
      }
    }
  }

  claim if succeeds {
    outcomes.after(network, result.steps) returns drafted
      and light.level_at_home(drafted, home) == result.level
  }

  claim if succeeds { light.is_working(result.level) }

  (start, drop) = network.drop_of(home)
  if network.mate(start) is some(mate) { fail Refusal.already_joined(start, mate) }
  pairs = search(network, Lead { end: start, loss: light.drop_loss(drop) })
    else fail Refusal.no_spare_path(home)

  // The search only proposes. Its path is tried and traced as any draft is.
  steps = pairs.flat_map(((upstream, downstream)) => splice(network, upstream, downstream))
  drafted = outcomes.after(copy network, steps) catch _ { panic("a path joins only free ends") }
  level = light.measure(drafted, home) else panic("a path begins at a lit end")
  if light.strength(level) is not :usable { panic("a path brings a usable level") }
  behind = downstream.ends_behind(network, steps)
  if behind.any(end => network.is_others_inlet(end, home)) { panic("a path takes nobody's fiber") }

  // A port's fiber is never offered. But it's nobody's, so a path that's already drafted still fits
  // if a colleague joins a port to it.
  if behind.any(end => is_port(network, end)) { panic("a path leaves a port's fiber alone") }

  // Only a cut frees an end, so one that was free in its turn was free or uncut from the start.
  prove every step in steps {
    step is :join(_, _) or (step is :cut(first, second) and network.uncut_mate(first) == second)
  }

  prove if network.is_sound() {
    every index in 0..steps.size {
      every end: End {
        network.mate(end) is none
          or network.is_uncut(end)
          or network.link_after(steps[..index], end) is not none
      }
    }
  }

  Suggestion { steps, level }
}

spec fn spares_joins(network: Network, step: Step) -> Bool {
  match step {
    :cut(first, second) => network.uncut_mate(first) == second
    :join(first, second) => every end in [first, second] {
      network.mate(end) is none or network.is_uncut(end)
    }
    else => false
  }
}

// Only a port and a home have a single end.
fn is_port(network: Network, end: End) -> Bool {
  end.pin is :only and network.parts.get(end.part) is not some(:home(_, _))
}

// A join, and before it the cuts that free its ends.
fn splice(network: Network, upstream: End, downstream: End) -> List<Step> {
  claim every step in result {
    step is :join(_, _) or (step is :cut(first, second) and network.uncut_mate(first) == second)
  }

  var steps = List<Step>()
  for end in [upstream, downstream] {
    if network.uncut_mate(end) is some(mate) { steps.push(:cut(end, mate)) }
  }

  steps.push(:join(upstream, downstream))
  steps
}

// A way from an end to the home. Once it's cut and joined up, light that went into that end would
// reach the home, less `loss`. Leads share the rest of their way, since thousands can branch off
// one.
data Lead { end: End, loss: Db, cuts: Int = 0, onward: Onward? = none }

// Where that light comes out, and the lead that it's to be joined to there.
data Onward { exit: End, lead: Frozen<Lead> }

// The ends to join, in the order that the light from this source takes.
fn Lead.pairs_from(self, source: End) -> List<(End, End)> {
  var pairs: List<(End, End)> = [(source, @end)]
  if @onward is some(onward) { pairs.append(onward.lead.pairs_from(onward.exit)) }
  pairs
}

// Each round makes one more join. A box is entered again only by a lead that loses less than the
// earlier ones, so no path visits a box twice. Nor does one use a piece of fiber twice, since
// staying on that fiber would lose less, with fewer joins. Returns the pairs to join.
fn search(network: Network, take start: Lead) -> List<(End, End)>? {
  var surveyor = Surveyor(network)
  var frontier = Frontier { least_loss: Map.of_pairs([(start.end.box, start.loss)]) }
  var leads = Map<Name, Frozen<Lead>>.of_pairs([(start.end.box, Frozen.of(start))])
  while not leads.is_empty() {
    var finished = List<((Db, Int), End, Frozen<Lead>)>(), fiber_indexes = Set<Int>()
    for box, lead in leads {
      surveyor.visit(box)
      survey = surveyor.surveys.get(box) else panic("a visit makes a survey")
      if survey.source is some(source) {
        level = source.level - light.join_loss - lead.loss
        rank = (-level, source.cuts + lead.cuts)
        if light.strength(level) is :usable { finished.push((rank, source.end, lead)) }
      }

      for _, leg in survey.legs { frontier.extend(lead, leg) }
      fiber_indexes.extend(survey.fiber_indexes)
    }

    if finished.min_by(((rank, _, _)) => rank) is some((_, source, lead)) {
      return lead.pairs_from(source)
    }

    for index in fiber_indexes {
      frontier.extend_along(network, surveyor.uncut_fibers[index], leads)
    }

    leads = Map.of_pairs(frontier.leads.map((box, lead) => (box, Frozen.of(lead))))
    frontier.leads.clear()
  }

  none
}

// The next round's lead for each box, and the least that a lead to it has lost in any round.
data Frontier { leads: Map<Name, Lead> = Map(), least_loss: Map<Name, Db> }

// Takes a lead on by one leg, if that's the best way yet to the leg's other box.
fn Frontier.extend(edit self, lead: Frozen<Lead>, leg: Leg) {
  box = leg.far.box
  (loss, cuts) = (lead.loss + light.join_loss + leg.loss, lead.cuts + leg.cuts)
  if light.strength(parts.max_power - loss) is :too_weak { return }
  if @least_loss.get(box) is some(least) {
    if least < loss { return }
    if least == loss and not @wins_tie(box, cuts, leg.near) { return }
  }

  @least_loss[box] = loss
  @leads[box] = Lead { end: leg.far, loss, cuts, onward: Onward { exit: leg.near, lead } }
}

// Of two leads that lose the same, one from an earlier round wins, and then the one with fewer
// cuts. If they leave from the same box, it's the one whose end `show` would list first.
fn Frontier.wins_tie(self, box: Name, cuts: Int, exit: End) -> Bool {
  rival = @leads.get(box) else return false
  if cuts != rival.cuts { return cuts < rival.cuts }
  rival.onward is some(onward) and exit.box == onward.exit.box and exit.key() < onward.exit.key()
}

// Takes these leads on to every stop of a fiber. One pass each way is enough, since the lead that's
// best at one stop stays so until another gets on.
fn Frontier.extend_along(
  edit self,
  network: Network,
  fiber: UncutFiber,
  leads: Map<Name, Frozen<Lead>>,
) {
  forward = List.filled_by(fiber.stops.size, stop => stop)
  for stops in [forward, forward.reversed()] {
    var best: (Frozen<Lead>, Int)? = none
    for stop in stops {
      if best is some((lead, start)) { @extend(lead, fiber.leg(network, start, stop)) }
      lead = leads.get(fiber.stops[stop].end.box) else continue
      if best is some((rival, start)) {
        carried = (rival.loss + fiber.loss_between(start, stop), rival.cuts + fiber.cuts_at(start))
        if carried <= (lead.loss, lead.cuts + fiber.cuts_at(stop)) { continue }
      }

      best = (lead, stop)
    }
  }
}

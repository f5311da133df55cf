// Finds a spare path for a home: from a splitter output that has light to spare, along fibers that
// nobody uses. A fiber that's lit straight from a port isn't offered, since one home would then
// take the whole port. Nor is one that's too strong for a home, which is meant for other splitters.
import ./drafts
import ./ends { End }
import ./light
import ./network { Network, Step }
import ./parts { Db, Name }
import ./refusal { Refusal }
import ./surveying { Survey, survey }

// The joins are in the order that the light takes, and `level` is what the home would get.
pub data Suggestion { joins: List<Step>, level: Db }

// Of the paths that bring a usable level, this is the strongest of those with the fewest joins.
pub fn suggest(network: Network, home: Name) -> Suggestion {
  // **Suggestions.** A path never cuts anything, and joins only ends that were free. The level that
  // it promises is the one that the home would get, and makes a working line.
  claim if succeeds {
    every step in result.joins {
      step is :join(first, second) and network.mate(first) is none and network.mate(second) is none
    }
  }

  claim if succeeds {
    drafts.outcome(network, result.joins) returns drafted
      and light.level_at_home(drafted, home) == result.level
  }

  claim if succeeds { light.is_working(result.level) }

  (start, drop) = network.drop_of(home)
  if network.mate(start) is some(mate) { fail Refusal.already_joined(start, mate) }
  pairs = search(network, Lead { end: start, loss: light.drop_loss(drop) })
    else fail Refusal.no_spare_path(home)

  // The search only proposes. Its path is tried and traced as any draft is.
  joins: List<Step> = pairs.map(((upstream, downstream)) => :join(upstream, downstream))
  drafted = drafts.outcome(network, joins) catch _ { panic("a path joins only free ends") }
  level = light.level_at_home(drafted, home) else panic("a path begins at a lit end")
  if light.strength(level) is not :usable { panic("a path brings a usable level") }

  // A join frees no end, so one that was free in its turn was free from the start.
  prove every index in 0..joins.size {
    every end: End {
      network.mate(end) is none or network.link_after(joins[..index], end) is not none
    }
  }

  Suggestion { joins, level }
}

// A way from a free end to the home. Once it's joined up, light that went into that end would reach
// the home, less `loss`. Leads share the rest of their way, since thousands can branch off one.
data Lead { end: End, loss: Db, onward: Onward? = none }

// Where that light comes out, and the lead that it's to be joined to there.
data Onward { exit: End, lead: Frozen<Lead> }

// The ends to join, in the order that the light from this source takes.
fn Lead.pairs_from(self, source: End) -> List<(End, End)> {
  var pairs: List<(End, End)> = [(source, @end)]
  if @onward is some(onward) { pairs.append(onward.lead.pairs_from(onward.exit)) }
  pairs
}

// Each round makes one more join. A box is entered again only by a lead that loses less than the
// earlier ones, so no path visits a box twice. Returns the pairs to join.
fn search(network: Network, take start: Lead) -> List<(End, End)>? {
  var surveys = Map<Name, Survey>(), input_levels = Map<End, Db?>()
  var least_loss = Map<Name, Db>.of_pairs([(start.end.box, start.loss)])
  var leads: List<Frozen<Lead>> = [Frozen.of(start)]
  while not leads.is_empty() {
    var finished = List<(Db, End, Frozen<Lead>)>(), next_leads = Map<Name, Lead>()
    for lead in leads {
      spares = surveys.get_or_insert_by(
        lead.end.box,
        () => survey(network, lead.end.box, edit input_levels),
      )
      if spares.source is some(source) {
        level = source.level - light.join_loss - lead.loss
        if light.strength(level) is :usable { finished.push((level, source.end, lead)) }
      }

      for box, strand in spares.strands {
        loss = lead.loss + light.join_loss + strand.loss
        if light.strength(parts.max_power - loss) is :too_weak { continue }
        if least_loss.get(box) is some(least) and least <= loss { continue }
        least_loss[box] = loss
        next_leads[box] = Lead { end: strand.far, loss, onward: Onward { exit: strand.near, lead } }
      }
    }

    if finished.min_by(((level, _, _)) => -level) is some((_, source, lead)) {
      return lead.pairs_from(source)
    }

    leads = next_leads.map((_, lead) => Frozen.of(lead))
  }

  none
}

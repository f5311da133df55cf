// The customers whom a confirmation names. A plain name agrees to a short outage, and one that's
// marked with a ! agrees to any harm.
import ./harm
import ./impacts { Impact }
import ./light
import ./network { Network, Step }
import ./parts { Name }

pub data Named { plain: Set<Name> = Set(), marked: Set<Name> = Set() }

// **Naming.** Nobody loses light, even during the work, without being named. And whoever isn't
// marked is either unharmed or has a working line afterward.
pub spec fn Named.agrees_to(self, recorded: Network, drafted: Network, steps: [Step]) -> Bool {
  every home: Name {
    @marked.has(home)
      or (@plain.has(home) and light.is_working(light.level_at_home(drafted, home)))
      or harm.is_unharmed(recorded, drafted, steps, home)
  }
}

pub fn Named.covers(self, impact: Impact) -> Bool {
  not impact.effect.is_harm
    or @marked.has(impact.home)
    or (@plain.has(impact.home) and not impact.effect.is_lasting)
}

// The names that cover these impacts, as they're typed, with no mark that isn't needed.
pub fn words_for(found: [Impact]) -> List<Text> {
  claim every impact in found {
    if impact.effect.is_harm { result.has(word_for(impact)) }
  }

  found.filter(impact => impact.effect.is_harm).map(impact => word_for(impact))
}

fn word_for(impact: Impact) -> Text {
  if impact.effect.is_lasting { "{impact.home}!" } else { impact.home }
}

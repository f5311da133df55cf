// The customers whom a confirmation names. A plain name agrees to a short outage, and one that's
// marked with a ! agrees to any harm.
import ./impacts
import ./light
import ./network { Network, Step }
import ./parts { Name }

pub data Named { plain: Set<Name> = Set(), marked: Set<Name> = Set() }

pub fn Named.has(self, home: Name) -> Bool { @plain.has(home) or @marked.has(home) }

// **Naming.** Nobody loses light, even during the work, without being named. And whoever isn't
// marked is either unharmed or has a working line afterward.
pub spec fn Named.agrees_to(self, recorded: Network, drafted: Network, steps: [Step]) -> Bool {
  every home: Name {
    @marked.has(home)
      or (@plain.has(home) and light.is_enough(light.level_at_home(drafted, home)))
      or impacts.is_unharmed(recorded, drafted, steps, home)
  }
}

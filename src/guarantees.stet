// Proves what a customer can count on during the work, and from a correction or a new box. Nothing
// here is called as the server runs.
part proofs/guarantees

import ./corrections { Correction }
import ./ends { End }
import ./harm {
  Touched, is_left_alone, is_unharmed, is_untouched_for, keeps_light, max_hops, passes_through,
  touched_by,
}
import ./light
import ./network { Network, Step }
import ./outcomes
import ./parts { Name }
import ./taps { Tap }

// **During the work.** However many of the steps have been done, an unharmed customer has light,
// and only a correction on their own route can have changed its level.
pub proof fn keeps_light_throughout(
  recorded: Network,
  drafted: Network,
  steps: [Step],
  done: Size,
  home: Name,
) {
  require recorded.is_sound(), is_unharmed(recorded, drafted, steps, home), done <= steps.size
  require light.level_at_home(recorded, home) is not none
  claim if outcomes.after(recorded, steps[..done]) returns during {
    keeps_light(recorded, during, steps[..done], home)
  }

  left_alone_by_fewer(recorded, steps, done, home)
}

// **A correction.** It changes no join or uncut fiber, and takes nobody down. It changes the level
// only of a home whose light passes through its part.
pub proof fn correction_is_paperwork(recorded: Network, correction: Correction, home: Name) {
  require recorded.is_sound()
  claim is_left_alone(recorded, [:correct(correction)], home)
  claim if outcomes.after(recorded, [:correct(correction)]) returns drafted {
    before = light.level_at_home(recorded, home)
    after = light.level_at_home(drafted, home)
    (every end: End { drafted.link(end) == recorded.link(end) })
      and (after is none) == (before is none)
      and (after == before or passes_through(recorded, home, [correction.name]))
  }

  if recorded.parts.get(home) is some(:home(box, _)) {
    nothing_is_touched(recorded, Touched {}, End { part: home, box, pin: :only }, max_hops)
  }
}

// **A new box.** It leaves every home alone, and changes nobody's level.
pub proof fn box_changes_no_level(recorded: Network, tap: Tap, home: Name) {
  require recorded.is_sound()
  claim is_left_alone(recorded, [:add_box(tap)], home)
  claim if outcomes.after(recorded, [:add_box(tap)]) returns drafted {
    light.level_at_home(drafted, home) == light.level_at_home(recorded, home)
  }

  if recorded.parts.get(home) is some(:home(box, _)) {
    end = End { part: home, box, pin: :only }
    nothing_is_touched(recorded, Touched {}, end, max_hops)
  }
}

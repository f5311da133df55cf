// Tries some steps, to see what would come of them. They only have to fit, while a technician's
// draft is held to more than that, by drafts.stet.
import ./harm
import ./network { Network, Step }

// Returns the network after these steps, or fails if one of them doesn't fit.
pub fn after(take network: Network, steps: [Step]) -> Network {
  claim if succeeds and (old network).is_sound() {
    result.is_sound() and harm.keeps_others(old network, result, steps)
  }

  claim if succeeds and (old network).is_sound() {
    result.is_outcome_of(old network, steps) and joins_free_ends(old network, steps)
  }

  for index, step in steps {
    invariant if (old network).is_sound() { is_partway(old network, network, steps, index) }

    spec before = network
    network.apply(step)
    proof harm.step_keeps_others(old network, before, network, steps, index)
  }

  network
}

// Each join found both of its ends free, when its turn came.
pub spec fn joins_free_ends(recorded: Network, steps: [Step]) -> Bool {
  every index, step in steps {
    if step is :join(first, second) {
      every end in [first, second] { recorded.link_after(steps[..index], end) is none }
    }
  }
}

// What holds of `now` once the first `done` steps have made it.
pub spec fn is_partway(recorded: Network, now: Network, steps: [Step], done: Size) -> Bool {
  done <= steps.size
    and now.is_sound()
    and now.is_outcome_of(recorded, steps[..done])
    and joins_free_ends(recorded, steps[..done])
    and harm.keeps_others_so_far(recorded, now, steps, done)
}

// A draft is a list of steps, kept apart from the network. Whoever needs its outcome applies it to
// a copy of the network as that is now, so a draft takes no locks and has nothing to roll back.
import server/store
import ./harm
import ./impacts { Impact }
import ./installs { Installs, Lineage }
import ./intents { Intent, paths_take_no_fiber, steps_of }
import ./network { Network, Step }
import ./outcomes { is_partway, joins_free_ends }
import ./parts { Name }
import ./reach
import ./refusal { Refusal }

const max_steps = 1_000

// `box` is the one that's open now. Earlier steps may be in others.
pub data Draft { box: Name, intents: List<Intent> = [] }

pub Draft is store.Row {
  version = 2

  fn upgrade(take old: DraftV1) -> Draft {
    Draft { box: old.box, intents: old.steps.map(step => Intent { step }) }
  }
}

// A draft as it was saved before it kept what its steps meant.
data DraftV1 { box: Name, steps: List<Step> = [] }

pub DraftV1 is store.Row

pub fn Draft.steps(self) -> List<Step> { steps_of(@intents) }

// Returns the network as this draft would leave it, if each step still means what it did.
pub fn Draft.view(self, recorded: Network, installs: Installs) -> Network {
  claim if succeeds and recorded.is_sound() {
    result.is_sound() and harm.keeps_others(recorded, result, @steps())
  }

  var drafted = copy recorded
  apply_all(edit drafted, installs, @intents)
  drafted
}

// Does the draft's work on the network, and returns what that does to customers. This is all that
// `check` does, and `confirm` adds only the names. If it fails, discard the network.
pub fn Draft.carry_out(self, edit network: Network, installs: Installs) -> List<Impact> {
  if @intents.is_empty() { fail Refusal.empty_draft }
  recorded = copy network
  apply_all(edit network, installs, @intents)
  steps = @steps()
  reach.check_new_boxes(recorded, network, steps)
  impacts.assess(recorded, network, steps)
}

// If this fails, discard the network, which may have had some of the steps.
fn apply_all(edit network: Network, installs: Installs, intents: [Intent]) {
  claim if (old network).is_sound() { network.is_sound() }
  claim if succeeds and (old network).is_sound() {
    harm.keeps_others(old network, network, steps_of(intents))
  }

  claim if succeeds and (old network).is_sound() {
    network.is_outcome_of(old network, steps_of(intents))
      and joins_free_ends(old network, steps_of(intents))
  }

  claim if succeeds and (old network).is_sound() { paths_take_no_fiber(old network, intents) }

  spec steps = steps_of(intents)
  recorded = copy network
  var lineage = Lineage(installs)
  for index, intent in intents {
    invariant if (old network).is_sound() { is_partway(old network, network, steps, index) }
    invariant if (old network).is_sound() { paths_take_no_fiber(old network, intents[..index]) }

    spec before = network
    objection = intent.objection(recorded, network, lineage)

    // A step that can't be done at all is refused for that, whatever else is wrong with it.
    network.apply(intent.step) catch reason { fail Refusal.stale(index + 1, reason.text()) }
    if objection is some(reason) { fail Refusal.stale(index + 1, reason.text()) }
    lineage.follow(intent.step)
    proof harm.step_keeps_others(old network, before, network, steps, index)
  }
}

// Adds steps, if they can be done after the earlier ones.
pub fn Draft.add(edit self, recorded: Network, installs: Installs, added: [Intent]) {
  if @intents.size + added.size > max_steps { fail Refusal.too_many_steps(max_steps) }
  _ = outcomes.after(@view(recorded, installs), steps_of(added))
  @intents.extend(added)
}

// Takes out a step, counting from 1. A later one that needed it is then stale, until it's taken out
// too. Refusing that instead could leave a draft with two stale steps impossible to mend.
pub fn Draft.undo(edit self, number: Int) -> Step {
  if not 1 <= number <= @intents.size { fail Refusal.no_such_step }
  @intents.remove(number - 1).step
}

// The stored data, and the rules that every change to it has to follow.
import server/saved_state
import server/store
import ./drafts { Draft }
import ./impacts { Impact }
import ./installs { Installs }
import ./intents { Intent, paths_take_no_fiber }
import ./naming { Named }
import ./network { Network, Step }
import ./orders { Order }
import ./parts { Name }
import ./reach
import ./refusal { Refusal }

pub type State {
  pub readonly network: Network = Network(),
  pub readonly installs: Installs = Installs(),

  // By technician. They're saved, so that a phone that loses its signal doesn't lose its draft.
  drafts: store.Table<Text, Draft> = store.Table(),

  // By number, from 1.
  pub readonly orders: store.Table<Int, Order> = store.Table(),
}

pub State is store.Tables

pub const database = saved_state.Database<State>.new()

pub fn State.new() -> State {
  claim result.network.is_sound()

  State {}
}

pub State is saved_state.Stored {
  // This runs after every change, and nothing is saved if a rule is broken.
  fn rules(before: State, after: State, edit tx: saved_state.Tx) {
    has_new_order = after.orders.size() > before.orders.size()
    earlier = before.network
    later = after.network
    is_same_network = later.parts.all_changes(earlier.parts, (_, was, now) => was == now)
      and later.joins.all_changes(earlier.joins, (_, was, now) => was == now)
      and later.passages.all_changes(earlier.passages, (_, was, now) => was == now)
    kept_network =
      tx.keeps_rule("the network changes only with a new order", has_new_order or is_same_network)
    proved require kept_network

    orders_are_fixed = after.orders.all_old_rows(before.orders, _ => false)
    kept_orders = tx.keeps_rule("an order is never changed or removed", orders_are_fixed)
    proved require kept_orders

    // A new network is sound, so this makes every saved one sound.
    if not tx.skips_proof {
      proved require if before.network.is_sound() { after.network.is_sound() }
    }
  }
}

// ## Drafts

pub spec fn State.saved_draft(self, technician: Str) -> Draft? { @drafts.get(technician) }

pub fn State.draft_of(self, technician: Str) -> Draft {
  @drafts.get(technician) else fail Refusal.no_draft
}

// The network as this technician's draft would leave it, if they have one.
pub fn State.view_of(self, technician: Str) -> Network {
  draft = @drafts.get(technician) else return copy @network
  draft.view(@network, @installs)
}

pub fn State.open(edit self, technician: Str, box: Name) {
  if not @view_of(technician).has_box(box) { fail Refusal.no_such_box(box) }
  @drafts.put(technician, Draft { box, intents: @drafts.get(technician)?.intents else [] })
}

// `path_to` is the home, if they're a spare path. Returns the last step's number.
pub fn State.add_steps(edit self, technician: Str, steps: [Step], path_to: Name? = none) -> Int {
  var draft = @draft_of(technician)
  added = steps.map(step => Intent(step, @network, @orders.size(), path_to))
  draft.add(@network, @installs, added)
  @drafts.put(technician, draft)
  draft.intents.size
}

pub fn State.undo(edit self, technician: Str, number: Int) -> Step {
  var draft = @draft_of(technician)
  step = draft.undo(number)
  @drafts.put(technician, draft)
  step
}

// What confirming the draft would do to customers, which is found by doing it to a copy.
pub fn State.check(self, technician: Str) -> List<Impact> {
  var trial = copy @network

  // allow(lost-edit): a check records nothing.
  @draft_of(technician).carry_out(edit trial, @installs)
}

// The network is just what the technician's draft made of it, and the draft is gone. The next
// order lists those same steps, and the names agree to whatever harm they did. No path took
// anyone's fiber, and cables reach every new box.
pub spec fn State.has_confirmed(self, was: State, technician: Str, named: Named) -> Bool {
  draft = was.saved_draft(technician) else return false
  steps = draft.steps()
  order = @orders.get(was.orders.size() + 1) else return false
  order.lists(steps)
    and order.technician == technician
    and @saved_draft(technician) is none
    and if was.network.is_sound() {
      @network.is_outcome_of(was.network, steps)
        and named.agrees_to(was.network, @network, steps)
        and paths_take_no_fiber(was.network, draft.intents)
        and reach.links_every_box(was.network, @network)
    }
}

// Returns the new order's number. The draft is checked here again, since others may have changed
// the network after the technician last looked.
pub fn State.confirm(edit self, technician: Str, named: Named, now: Moment) -> Int {
  claim if succeeds { @has_confirmed(old self, technician, named) }
  claim if succeeds { result == (old @orders).size() + 1 }
  claim if fails { identical(@orders, old @orders) }

  draft = @draft_of(technician)
  found = orders.record(edit @network, @installs, draft, named)
  number = @orders.size() + 1
  steps = draft.steps()
  @orders.insert(number, Order(technician, now, steps, found))
  @installs.record(number, steps)
  @drafts.remove(technician)
  number
}

pub fn State.abandon(edit self, technician: Str) {
  if not @drafts.has(technician) { fail Refusal.no_draft }
  @drafts.remove(technician)
}

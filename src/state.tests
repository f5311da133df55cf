// These tests break each rule in `State.rules` on purpose, which the commands never do.

// Returns whether the rules allow this edit, starting from a State with one order and one draft.
fn is_allowed(make_edit: fn(edit State) fails Refusal) -> Bool {
  var before = State()
  before.draft_port("pon1")
  _ = before.confirm("rui", Named {}, Moment.epoch())
  before.draft_port("pon2")

  var after = copy before, tx = saved_state.fake_tx("", Moment.epoch())
  make_edit(edit after)
  saved_state.run_rules(before, after, edit tx)
  tx.broken_rule is none
}

fn State.draft_port(edit self, name: Name) {
  @open("rui", parts.office)
  _ = @add_steps("rui", [:add(name, :port(3))])
}

test "the network can't change without an order" {
  expect is_allowed(state => { _ = state.confirm("rui", Named {}, Moment.epoch()) })
  expect is_allowed(state => state.abandon("rui"))
  expect not is_allowed(state => state.network.apply(:add("pon2", :port(3))))
}

test "an order can't be changed" {
  expect not is_allowed(state => { _ = state.orders.update(1, order => order.lines.clear()) })
}

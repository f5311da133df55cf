// These tests break each rule in `State.rules` on purpose, which the commands never do.
import ./ends { End }
import ./parts { Cable }
import ./taps { Tap }

// Returns whether the rules allow this edit, starting from a State with one order and one draft.
fn is_allowed(make_edit: fn(edit State) fails Refusal) -> Bool {
  var before = State()
  before.draft_port("pon1")
  _ = before.confirm("rui", Named {}, Moment.epoch())
  before.draft_port("pon2")

  var after = copy before, tx = saved_state.fake_tx("", Moment.epoch())
  make_edit(edit after)
  saved_state.run_rules(before, after, edit tx)
  tx.broken_rule is none
}

fn State.draft_port(edit self, name: Name) {
  @open("rui", parts.office)
  _ = @add_steps("rui", [:add(name, :port(3))])
}

test "the network can't change without an order" {
  expect is_allowed(state => { _ = state.confirm("rui", Named {}, Moment.epoch()) })
  expect is_allowed(state => state.abandon("rui"))
  expect not is_allowed(state => state.network.apply(:add("pon2", :port(3))))
}

test "an uncut fiber can't be cut without an order" {
  var before = State()
  cable = Cable { from: "p1", to: "p2", tubes: 1, fibers_per_tube: 2, length: 80 }
  tap = Tap { name: "f1", cable, near_box: "p1", box: "p3", distance: 30, new_name: "f2" }
  before.network.apply(:add("f1", :cable(cable)))
  before.network.apply(:add_box(tap))

  var after = copy before, tx = saved_state.fake_tx("", Moment.epoch())
  end = End { part: "f1", box: "p3", pin: :fiber(1, 1) }
  after.network.apply(:cut(end, End { ..end, part: "f2" }))
  saved_state.run_rules(before, after, edit tx)
  expect tx.broken_rule is not none
}

test "an order can't be changed" {
  expect not is_allowed(state => { _ = state.orders.update(1, order => order.lines.clear()) })
}

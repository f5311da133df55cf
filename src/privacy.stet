// Proves that a draft is its technician's own: no reply or refusal depends on someone else's.
// Nothing here is called as the server runs.
import ./commands
import ./protocol { Command, Query }
import ./queries
import ./refusal { Refusal }
import ./reply { Reply }
import ./state { State }

type Answer = replied(Reply) | refused(Refusal)

// The two states may differ in any way in other technicians' drafts, and in nothing else.
spec fn look_alike(first: State, second: State, technician: Str) -> Bool {
  identical(first.network, second.network)
    and identical(first.installs, second.installs)
    and identical(first.orders, second.orders)
    and identical(first.saved_draft(technician), second.saved_draft(technician))
}

pub fn query_ignores_others(first: State, second: State, technician: Str, query: Query) -> Bool
    fails nothing {
  claim if look_alike(first, second, technician) { result }

  answer(() => queries.run(first, technician, query))
    == answer(() => queries.run(second, technician, query))
}

pub fn command_ignores_others(
  edit first: State,
  edit second: State,
  technician: Str,
  command: Command,
  now: Moment,
) -> Bool fails nothing {
  claim if look_alike(old first, old second, technician) { result } by {
    prove if command is :add_box(_, _, _, _) { result }
    prove if command is :join(_, _) { result }
    prove if command is :cut(_) { result }
    prove if command is :connect(_) { result }
    prove if command is :confirm(_) { result }
  }

  answer(() => commands.run(edit first, technician, command, now))
    == answer(() => commands.run(edit second, technician, command, now))
}

fn answer(run: fn() -> Reply fails Refusal) -> Answer {
  :replied(run() catch reason { return :refused(reason) })
}

// A part is told from an earlier one of its name, even one just like it, by the order that
// installed it.
import server/store
import ./network { Step }
import ./parts { Name }

// The order's number, by recorded part. Parts from before this table was kept have no row, and are
// older than any step that asks.
pub type Installs { orders: store.Table<Name, Int> = store.Table() }

pub Installs is store.Tables { may edit }

pub fn Installs.new() -> Installs { Installs {} }

// A cable that's corrected or gets a box is still the same part.
pub fn Installs.record(edit self, order: Int, steps: [Step]) {
  for step in steps {
    match step {
      :add(name, _) => @orders.put(name, order)
      :add_box(tap) => @orders.put(tap.new_name, order)
      :remove(name, _) => @orders.remove(name)
      :join(_, _) | :cut(_, _) | :correct(_) => {}
    }
  }
}

// Follows a draft's steps, to know which recorded part a name stands for in each one's turn.
pub type Lineage {
  installs: read Installs,

  // For each name that the steps have given out, the recorded cable that it's a stretch of, if any.
  drafted: Map<Name, Name?> = Map(),
}

pub fn Lineage.new(installs: Installs) -> Lineage { Lineage { installs } }

pub fn Lineage.follow(edit self, step: Step) {
  if step is :add(name, _) { @drafted[name] = none }
  if step is :add_box(tap) { @drafted[tap.new_name] = @recorded_name(tap.name) }
}

fn Lineage.recorded_name(self, name: Name) -> Name? {
  if @drafted.get(name) is some(whole) { whole } else { name }
}

// The recorded part that this name stands for, if it was installed after that order.
pub fn Lineage.newer_than(self, order: Int, name: Name) -> Name? {
  recorded = try @recorded_name(name)
  if (try @installs.orders.get(recorded)) > order { recorded } else { none }
}

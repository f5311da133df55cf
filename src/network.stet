// The parts of the network, and the joins between their ends. A Network changes only by a Step.
import server/store
import ./ends { End }
import ./parts { Name, Part, office }
import ./refusal { Refusal }

const max_parts = 20_000

// A removal and a cut say what they expect to find, so that a step that was drafted before someone
// else's work is refused, and isn't done to something else.
pub type Step =
  | add(name: Name, part: Part)
  | remove(name: Name, part: Part)
  | join(first: End, second: End)
  | cut(first: End, second: End)

data PartIndexes { box: store.Index<Name> }

PartIndexes is store.Indexes<Name, Part> {
  fn add_keys(edit self, _name: Name, part: Part) {
    for box in part.boxes() { @box.add(box) }
  }
}

pub type Network {
  pub readonly parts: store.Table<Name, Part, store.InMemory, PartIndexes> = store.Table(),

  // Each join has two rows, which lead from either end to the other.
  pub readonly joins: store.Table<ends.Key, End> = store.Table(),
}

pub Network is store.Tables { may edit }

pub fn Network.new() -> Network {
  claim result.is_sound()

  Network {}
}

// **Joins.** A joined end exists, and its mate is another end in the same box that's joined to it.
// So no two ends have the same mate.
pub spec fn Network.is_sound(self) -> Bool {
  every end: End {
    if @mate(end) is some(mate) {
      @has_end(end) and mate != end and mate.box == end.box and @mate(mate) == end
    }
  }
}

// The end that this one is joined to.
pub fn Network.mate(self, end: End) -> End? { @joins.get(end.key()) }

pub fn Network.has_end(self, end: End) -> Bool {
  @parts.get(end.part) is some(part) and end.fits(part)
}

pub fn Network.part(self, name: Name) -> Part {
  @parts.get(name) else fail Refusal.no_such_part(name)
}

pub fn Network.part_in(self, box: Name, name: Name) -> Part {
  part = @part(name)
  if not part.boxes().has(box) { fail Refusal.not_in_box(name, box) }
  part
}

// The end of a home's drop cable, and its length.
pub fn Network.drop_of(self, home: Name) -> (End, parts.Meters) {
  :home(box, length) = @part(home) else fail Refusal.not_a_home(home)
  (End { part: home, box, pin: :only }, length)
}

pub fn Network.parts_in(self, box: Name) -> List<(Name, Part)> {
  @parts.all_with_key(it => it.box, box).to_list()
}

// Apart from the office, a box exists for as long as it has a part in it.
pub fn Network.has_box(self, box: Name) -> Bool {
  box == office or @parts.count_by(it => it.box, box) > 0
}

pub fn Network.boxes(self) -> List<Name> {
  var boxes = Set<Name>.of([office])
  for row in @parts.all() { boxes.extend(row.value().boxes()) }
  boxes.keys().sorted()
}

// ## Steps

pub spec fn Step.touches(self, end: End) -> Bool {
  match self {
    :join(first, second) | :cut(first, second) => end == first or end == second
    :add(_, _) | :remove(_, _) => false
  }
}

pub spec fn Step.adds_or_removes(self, name: Name) -> Bool {
  match self {
    :add(part, _) | :remove(part, _) => part == name
    :join(_, _) | :cut(_, _) => false
  }
}

// An end's mate after this step, given the one that it had.
pub spec fn Step.mate_after(self, end: End, was: End?) -> End? {
  match self {
    :join(first, second) if end == first => second
    :join(first, second) if end == second => first
    :cut(first, second) if end == first or end == second => none
    else => was
  }
}

// The part that has a name after this step, given the one that had it.
pub spec fn Step.part_after(self, name: Name, was: Part?) -> Part? {
  match self {
    :add(added, part) if added == name => part
    :remove(removed, _) if removed == name => none
    else => was
  }
}

pub spec fn Network.mate_after(self, steps: [Step], end: End) -> End? {
  last = steps.last() else return @mate(end)
  last.mate_after(end, @mate_after(steps[..steps.size - 1], end))
}

pub spec fn Network.part_after(self, steps: [Step], name: Name) -> Part? {
  last = steps.last() else return @parts.get(name)
  last.part_after(name, @part_after(steps[..steps.size - 1], name))
}

// Every step has been done, in order, and nothing else has.
pub spec fn Network.is_outcome_of(self, was: Network, steps: [Step]) -> Bool {
  (every end: End { @mate(end) == was.mate_after(steps, end) })
    and every name: Name { @parts.get(name) == was.part_after(steps, name) }
}

// Whether the step can be done now.
pub spec fn Network.allows(self, step: Step) -> Bool {
  match step {
    :add(name, part) => {
      @parts.get(name) is none
        and @parts.size() < max_parts
        and if part is :cable(cable) { cable.from != cable.to }
    }
    :remove(name, part) => @parts.get(name) == part and @joins.count_in(:under(name)) == 0
    :join(first, second) => {
      first != second
        and first.box == second.box
        and every end in [first, second] { @has_end(end) and @mate(end) is none }
    }
    :cut(first, second) => @mate(first) == second
  }
}

// The end has the same mate as it did, and that's on the same part.
pub spec fn Network.keeps_join(self, was: Network, end: End) -> Bool {
  @mate(end) == was.mate(end)
    and if was.mate(end) is some(mate) { @parts.get(mate.part) == was.parts.get(mate.part) }
}

pub spec fn Network.differs_only_by(self, was: Network, steps: [Step]) -> Bool {
  (every end: End {
    @keeps_join(was, end) or any step in steps { step.touches(end) }
  })
    and every name: Name {
      @parts.get(name) == was.parts.get(name) or any step in steps { step.adds_or_removes(name) }
    }
}

pub fn Network.apply(edit self, step: Step) {
  // **Steps.** A step that fits does just what it says, and any other is refused.
  claim succeeds == (old self).allows(step)
  claim if succeeds {
    (every end: End { @mate(end) == step.mate_after(end, (old self).mate(end)) })
      and every name: Name {
        @parts.get(name) == step.part_after(name, (old self).parts.get(name))
      }
  }

  claim if (old self).is_sound() { @is_sound() }
  claim if (old self).is_sound() {
    every end: End { step.touches(end) or @keeps_join(old self, end) }
  }

  claim every name: Name {
    step.adds_or_removes(name) or @parts.get(name) == (old self).parts.get(name)
  }

  claim if fails { identical(self, old self) }

  match step {
    :add(name, part) => @add(name, part)
    :remove(name, part) => @remove(name, part)
    :join(first, second) => @join(first, second)
    :cut(first, second) => @cut(first, second)
  }
}

fn Network.add(edit self, name: Name, part: Part) {
  if @parts.has(name) { fail Refusal.name_in_use(name) }
  if part is :cable(cable) and cable.from == cable.to { fail Refusal.cable_to_same_box }
  if @parts.size() >= max_parts { fail Refusal.too_many_parts(max_parts) }
  @parts.insert(name, part)
}

fn Network.remove(edit self, name: Name, part: Part) {
  if @part(name) != part { fail Refusal.replaced(name) }
  if @joins.count_under(name) > 0 { fail Refusal.still_joined(name) }
  @parts.remove(name)
}

fn Network.join(edit self, first: End, second: End) {
  @check_free(first)
  @check_free(second)
  if first == second { fail Refusal.same_end }
  if first.box != second.box { fail Refusal.different_boxes }
  @joins.insert(first.key(), second)
  @joins.insert(second.key(), first)
}

fn Network.check_free(self, end: End) {
  if not @has_end(end) { fail Refusal.no_such_end(end) }
  if @mate(end) is some(mate) { fail Refusal.already_joined(end, mate) }
}

fn Network.cut(edit self, first: End, second: End) {
  if @mate(first) != second { fail Refusal.not_joined(first, second) }
  @joins.remove(first.key())
  @joins.remove(second.key())
}

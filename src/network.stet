// The parts of the network, and the links between their ends. A Network changes only by a Step.
part proofs/network

import server/store
import ./corrections { Correction }
import ./ends { End }
import ./parts { Name, Part, office }
import ./passages { Passage }
import ./refusal { Refusal }
import ./taps { Tap }

pub const max_parts = 20_000

// A removal, a cut, a new box and a correction say what they expect to find, so that a step that
// was drafted before someone else's work is refused, and isn't done to something else.
pub type Step =
  | add(name: Name, part: Part)
  | remove(name: Name, part: Part)
  | join(first: End, second: End)
  | cut(first: End, second: End)
  | add_box(Tap)
  | correct(Correction)

// How an end leads on to another in its box: by a join, or because its fiber was never cut there.
pub data Link { mate: End, is_uncut: Bool = false }

data PartIndexes { box: store.Index<Name> }

PartIndexes is store.Indexes<Name, Part> {
  fn add_keys(edit self, _name: Name, part: Part) {
    claim every box: Name {
      @box.has(box) == ((old @box).has(box) or part.boxes().has(box))
    }

    for box in part.boxes() { @box.add(box) }
  }
}

pub type Network {
  pub readonly parts: store.Table<Name, Part, store.InMemory, PartIndexes> = store.Table(),

  // Each join has two rows, which lead from either end to the other.
  pub readonly joins: store.Table<ends.Key, End> = store.Table(),

  // By box, for as long as one of its fibers is uncut.
  pub readonly passages: store.Table<Name, Passage> = store.Table(),
}

pub Network is store.Tables { may edit }

pub fn Network.new() -> Network {
  claim result.is_sound()

  Network {}
}

// **Joins.** A joined or uncut end exists, and its mate is another end in the same box that's
// linked to it in the same way. So no two ends have the same mate. No end is both joined and uncut,
// no cable comes back to its own box, and there aren't too many parts.
pub spec fn Network.is_sound(self) -> Bool {
  @parts.size() <= max_parts
    and (every name: Name {
      if @parts.get(name) is some(:cable(cable)) { cable.from != cable.to }
    })
    and every end: End {
      if @link(end) is some(link) {
        @has_end(end)
          and link.mate != end
          and link.mate.box == end.box
          and @link(link.mate) == Link { ..link, mate: end }
          and link.is_uncut == @is_uncut(end)
      }
    }
}

pub fn Network.link(self, end: End) -> Link? {
  if @joins.get(end.key()) is some(mate) { return Link { mate } }
  Link { mate: try @uncut_mate(end), is_uncut: true }
}

// The end that this one is joined or uncut to. It's free if there's none.
pub fn Network.mate(self, end: End) -> End? { @link(end)?.mate }

pub fn Network.uncut_mate(self, end: End) -> End? { (try @passages.get(end.box)).other_side(end) }

pub fn Network.is_uncut(self, end: End) -> Bool { @uncut_mate(end) is not none }

pub fn Network.has_end(self, end: End) -> Bool {
  @parts.get(end.part) is some(part) and end.fits(part)
}

// Whether this is another home's end or a splitter's input. A fiber that leads on to one is
// somebody's, lit or dark, and a path to this home may not take it. A port's end isn't one.
pub fn Network.is_others_inlet(self, end: End, home: Name) -> Bool {
  is_home = end.pin is :only and @parts.get(end.part) is some(:home(_, _))
  end.part != home and (is_home or end.pin is :input)
}

pub fn Network.part(self, name: Name) -> Part {
  @parts.get(name) else fail Refusal.no_such_part(name)
}

pub fn Network.part_in(self, box: Name, name: Name) -> Part {
  part = @part(name)
  if not part.boxes().has(box) { fail Refusal.not_in_box(name, box) }
  part
}

// The end of a home's drop cable, and its length.
pub fn Network.drop_of(self, home: Name) -> (End, parts.Meters) {
  :home(box, length) = @part(home) else fail Refusal.not_a_home(home)
  (End { part: home, box, pin: :only }, length)
}

pub fn Network.parts_in(self, box: Name) -> List<(Name, Part)> {
  @parts.all_with_key(it => it.box, box).to_list()
}

// Apart from the office, a box exists for as long as it has a part in it.
pub spec fn Network.is_box(self, box: Name) -> Bool {
  box == office or any name: Name { @parts.get(name) is some(part) and part.boxes().has(box) }
}

pub fn Network.has_box(self, box: Name) -> Bool {
  claim result == @is_box(box)

  box == office or @parts.count_by(it => it.box, box) > 0
}

pub fn Network.boxes(self) -> List<Name> {
  var boxes = Set<Name>.of([office])
  for row in @parts.all() { boxes.extend(row.value().boxes()) }
  boxes.keys().sorted()
}

// ## Steps

pub spec fn Step.adds_or_removes(self, name: Name) -> Bool {
  match self {
    :add(part, _) | :remove(part, _) => part == name
    :join(_, _) | :cut(_, _) | :add_box(_) | :correct(_) => false
  }
}

// What an end was called before this step.
pub spec fn Step.end_before(self, end: End) -> End {
  if self is :add_box(tap) { tap.end_before(end) } else { end }
}

// An end's link after this step, given the one that it had under its old name.
pub spec fn Step.link_after(self, end: End, was: Link?) -> Link? {
  match self {
    :join(first, second) if end == first => Link { mate: second }
    :join(first, second) if end == second => Link { mate: first }
    :cut(first, second) if end == first or end == second => none
    :add_box(tap) if end.box == tap.box => {
      mate = try tap.passage().other_side(end)
      Link { mate, is_uncut: true }
    }
    :add_box(tap) if tap.end_after(end) != end => none
    :add_box(tap) => was.map(link => Link { ..link, mate: tap.end_after(link.mate) })
    else => was
  }
}

// The part that has a name after this step, given the one that had it.
pub spec fn Step.part_after(self, name: Name, was: Part?) -> Part? {
  match self {
    :add(added, part) if added == name => part
    :remove(removed, _) if removed == name => none
    :add_box(tap) if tap.name == name => :cable(tap.stretches().0)
    :add_box(tap) if tap.new_name == name => :cable(tap.stretches().1)
    :correct(correction) if correction.name == name => correction.corrected()
    else => was
  }
}

pub spec fn Network.link_after(self, steps: [Step], end: End) -> Link? {
  last = steps.last() else return @link(end)
  last.link_after(end, @link_after(steps[..steps.size - 1], last.end_before(end)))
}

pub spec fn Network.part_after(self, steps: [Step], name: Name) -> Part? {
  last = steps.last() else return @parts.get(name)
  last.part_after(name, @part_after(steps[..steps.size - 1], name))
}

// Every step has been done, in order, and nothing else has.
pub spec fn Network.is_outcome_of(self, was: Network, steps: [Step]) -> Bool {
  (every end: End { @link(end) == was.link_after(steps, end) })
    and every name: Name { @parts.get(name) == was.part_after(steps, name) }
}

// Whether the step can be done now.
pub spec fn Network.allows(self, step: Step) -> Bool {
  match step {
    :add(name, part) => {
      @parts.get(name) is none
        and @parts.size() < max_parts
        and if part is :cable(cable) { cable.from != cable.to }
    }
    :remove(name, part) => {
      @parts.get(name) == part
        and @joins.count_in(:under(name)) == 0
        and not @has_uncut_fibers(name, part)
    }
    :add_box(tap) => {
      @parts.get(tap.name) == :cable(tap.cable)
        and (tap.near_box == tap.cable.from or tap.near_box == tap.cable.to)
        and not @is_box(tap.box)
        and @parts.get(tap.new_name) is none
        and @parts.size() < max_parts
    }
    :join(first, second) => {
      first != second
        and first.box == second.box
        and every end in [first, second] { @has_end(end) and @mate(end) is none }
    }
    :cut(first, second) => @mate(first) == second
    :correct(correction) => @parts.get(correction.name) == correction.part
  }
}

// The step has been done, and nothing else has.
pub spec fn Network.is_after(self, was: Network, step: Step) -> Bool {
  (every end: End {
    @link(end) == step.link_after(end, was.link(step.end_before(end)))
  })
    and every name: Name {
      @parts.get(name) == step.part_after(name, was.parts.get(name))
    }
}

pub fn Network.apply(edit self, step: Step) {
  // **Steps.** A step that fits does just what it says, and any other is refused.
  claim succeeds == (old self).allows(step)
  claim if succeeds and (old self).is_sound() { @is_after(old self, step) }
  claim if (old self).is_sound() { @is_sound() }
  claim if fails { identical(self, old self) }

  match step {
    :add(name, part) => @add(name, part)
    :remove(name, part) => @remove(name, part)
    :add_box(tap) => @add_box(tap)
    :join(first, second) => @join(first, second)
    :cut(first, second) => @cut(first, second)
    :correct(correction) => @correct(correction)
  }
}

fn Network.add(edit self, name: Name, part: Part) {
  if @parts.has(name) { fail Refusal.name_in_use(name) }
  if part is :cable(cable) and cable.from == cable.to { fail Refusal.cable_to_same_box }
  if @parts.size() >= max_parts { fail Refusal.too_many_parts(max_parts) }
  @parts.insert(name, part)
}

fn Network.remove(edit self, name: Name, part: Part) {
  if @part(name) != part { fail Refusal.changed(name) }
  if @joins.count_under(name) > 0 { fail Refusal.still_joined(name) }
  if @has_uncut_fibers(name, part) { fail Refusal.still_uncut(name) }
  @parts.remove(name)
}

fn Network.correct(edit self, correction: Correction) {
  if @part(correction.name) != correction.part { fail Refusal.changed(correction.name) }
  @parts.put(correction.name, correction.corrected())
}

fn Network.has_uncut_fibers(self, name: Name, part: Part) -> Bool {
  part.boxes().any(box => @passages.get(box) is some(passage) and passage.has_cable(name))
}

fn Network.add_box(edit self, tap: Tap) {
  claim succeeds == (old self).allows(:add_box(tap))
  claim if succeeds and (old self).is_sound() { @is_after(old self, :add_box(tap)) and @is_sound() }
  claim if fails { identical(self, old self) }

  if @part_in(tap.near_box, tap.name) != :cable(tap.cable) { fail Refusal.changed(tap.name) }
  if @has_box(tap.box) { fail Refusal.box_exists(tap.box) }
  (near, far) = tap.stretches()
  @add(tap.new_name, :cable(far))
  @parts.put(tap.name, :cable(near))
  @relabel_joins(tap)
  _ = @passages.update(tap.far_box(), passage => passage.rename(tap.name, tap.new_name))
  @passages.put(tap.box, tap.passage())
  prove if (old self).is_sound() {
    has_relabeled_all(self, old self, tap) and has_passages(self, old self, tap)
  }

  proof box_is_added(old self, self, tap)
}

// Hands the joins at the cable's far end over to the new stretch.
fn Network.relabel_joins(edit self, tap: Tap) {
  claim identical(@parts, old @parts) and identical(@passages, old @passages)
  claim if can_relabel(old self, tap) { has_relabeled_all(self, old self, tap) }

  far_ends = ends.of_part(tap.name, :cable(tap.cable), tap.far_box())
  for index, end in far_ends {
    invariant if can_relabel(old self, tap) {
      has_relabeled(self, old self, tap, far_ends[..index])
    }

    mate = @joins.get(end.key()) else continue
    relabeled = tap.end_after(end)
    @joins.remove(end.key())
    @joins.put(relabeled.key(), mate)
    @joins.put(mate.key(), relabeled)
  }
}

fn Network.join(edit self, first: End, second: End) {
  @check_free(first)
  @check_free(second)
  if first == second { fail Refusal.same_end }
  if first.box != second.box { fail Refusal.different_boxes }
  @joins.insert(first.key(), second)
  @joins.insert(second.key(), first)
}

fn Network.check_free(self, end: End) {
  if not @has_end(end) { fail Refusal.no_such_end(end) }
  link = @link(end) else return
  if link.is_uncut { fail Refusal.uncut(end, link.mate) }
  fail Refusal.already_joined(end, link.mate)
}

fn Network.cut(edit self, first: End, second: End) {
  claim succeeds == (old self).allows(:cut(first, second))
  claim if succeeds and (old self).is_sound() {
    @is_after(old self, :cut(first, second)) and @is_sound()
  }

  claim if fails { identical(self, old self) }

  if @mate(first) != second { fail Refusal.not_joined(first, second) }
  if @passages.get(first.box) is some(passage) and passage.other_side(first) is not none {
    var rest = passage
    rest.uncut.remove(first.pin)
    if rest.uncut.is_empty() { @passages.remove(first.box) } else { @passages.put(first.box, rest) }
  } else {
    @joins.remove(first.key())
    @joins.remove(second.key())
  }
}

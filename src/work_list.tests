// Reads a work list back, as someone up a pole would, from nothing but its words.
import ./corrections { Correction }
import ./ends { Pin }
import ./parts { Cable, Db, Position, Ratio }
import ./taps { Tap }

const color_code = "green yellow white blue red violet brown pink black gray orange aqua"

fn read_number(word: Str) -> Int { word.to_int() else panic("{word} isn't a number") }

fn read_color(word: Str) -> Position {
  1 + (color_code.words().list().find(word) else panic("{word} isn't a color"))
}

// Returns the end that the words begin with, and how many of them it takes.
fn read_end(words: [Str], box: Name) -> (End, Int) {
  (pin, size): (Pin, Int) = match words {
    [_, "input", ..] => (:input, 2)
    [_, "output", output, ..] => (:output(read_number(output)), 3)
    [_, tube, "tube,", fiber, "fiber", ..] => (:fiber(read_color(tube), read_color(fiber)), 5)
    else => (:only, 1)
  }

  (End { part: words[0], box, pin }, size)
}

fn read_ends(words: [Str], link: Str, box: Name) -> (End, End) {
  (first, first_size) = read_end(words, box)
  (second, second_size) = read_end(words[first_size + 1..], box)
  expect words[first_size] == link and words.size == first_size + 1 + second_size
  (first, second)
}

fn read_part(words: [Str], box: Name) -> Part {
  match words {
    ["port", _, power, "dBm"] if box == "office" => :port(Db.read(power) else panic("no power"))
    ["home", _, drop, "m", "drop"] => :home(box, read_number(drop))
    ["splitter", _, size] => {
      sizes = ["1:2", "1:4", "1:8", "1:16", "1:32", "1:64"]
      :splitter(box, Ratio.all[sizes.find(size) else panic("{size} isn't a ratio")])
    }
    ["cable", _, size, length, "m", from, "to", to] if box == from => {
      [tubes, fibers_per_tube] = size.split('x').map(read_number) else panic("no size")
      :cable(Cable { from, to, tubes, fibers_per_tube, length: read_number(length) })
    }
    else => panic("that isn't a part in {box}: {words}")
  }
}

fn read_tap(words: [Str], box: Name) -> Tap {
  ["install", "box", new_box, "on", name, distance, "m", "from", near_box, ..] =
    words else panic("that isn't a box: {words}")
  ["relabel", "the", "stretch", "to", far_box, "as", new_name] =
    words[9..] else panic("that isn't a new label: {words}")
  expect new_box == box
  cable = cable_between(near_box, far_box)
  Tap { name, cable, near_box, box, distance: read_number(distance), new_name }
}

// A new box's line gives only the name and the ends of its cable.
fn cable_between(from: Name, to: Name) -> Cable {
  Cable { from, to, tubes: 1, fibers_per_tube: 1, length: 100_000 }
}

// A correction's line gives only its part's name and lengths, and not what kind of part it is.
fn read_correction(words: [Str], box: Name) -> Correction {
  ["correct", "the", "length", "of", name, "from", was, "m", "to", length, "m"] =
    words else panic("that isn't a correction: {words}")
  Correction { name, part: :home(box, read_number(was)), length: read_number(length) }
}

fn read_step(text: Str, box: Name) -> Step {
  words = text.words().list()
  unpunctuated = words.map(word => word.trim_chars(ascii_set("(,;)")))
  match words[0] {
    "install" if words[1] == "box" => :add_box(read_tap(unpunctuated, box))
    "install" => :add(words[2], read_part(unpunctuated[1..], box))
    "remove" => :remove(words[2], read_part(unpunctuated[1..], box))
    "correct" => :correct(read_correction(words, box))
    "join" => {
      (first, second) = read_ends(words[1..], "to", box)
      :join(first, second)
    }
    "cut" => {
      (first, second) = read_ends(words[1..], "from", box)
      :cut(first, second)
    }
    else => panic("that isn't an instruction: {text}")
  }
}

fn read_steps(work_list: [Text]) -> List<Step> {
  var steps = List<Step>(), box: Name? = none
  for line in work_list {
    if line.strip_prefix("in ")?.strip_suffix(":") is some(heading) {
      box = Name.of(heading)
      continue
    }

    text = line.strip_prefix("  {steps.size + 1}. ") else panic("that isn't the next step: {line}")
    steps.push(read_step(text, box else panic("no box has been named")))
  }

  steps
}

// The network refuses a join or a cut between two boxes, so no work list has one. Nor does it give
// a stretch's loss, the size of a cable that gets a box, or more of a corrected part than its
// length.
fn as_listed(step: Step) -> Step {
  match step {
    :join(first, second) => :join(first, End { ..second, box: first.box })
    :cut(first, second) => :cut(first, End { ..second, box: first.box })
    :add(name, :cable(cable)) => :add(name, :cable(Cable { ..cable, loss: none }))
    :remove(name, :cable(cable)) => :remove(name, :cable(Cable { ..cable, loss: none }))
    :add(_, _) | :remove(_, _) => step
    :add_box(tap) => :add_box(Tap { ..tap, cable: cable_between(tap.near_box, tap.far_box()) })
    :correct(correction) if correction.part is :cable(cable) =>
      :correct(Correction { ..correction, part: :home(cable.from, cable.length) })
    :correct(_) => step
  }
}

test "a work list reads back as just the steps that it was made from" (drawn: List<Step>) {
  steps = drawn.map(as_listed)
  expect read_steps(lines(steps)) == steps
}

test "every tube and fiber reads back, even on a part that's named like a word of the list" {
  name: Name = each("f1", "to", "from", "input", "output", "fiber", "green")
  fiber = End { part: name, box: "p1", pin: :fiber(each(1..=12), each(1..=12)) }
  home = End { part: name, box: "p1", pin: :only }
  steps: List<Step> = [:join(home, fiber), :cut(fiber, home)]
  expect read_steps(lines(steps)) == steps
}

test "a removal is worded as one, under the box that the part is in" {
  cable = Cable { from: "p1", to: "p2", tubes: 2, fibers_per_tube: 6, length: 300 }
  steps: List<Step> = [
    :remove("pon1", :port(-2.50)),
    :remove("f1", :cable(cable)),
    :add("f2", :cable(cable)),
    :remove("s1", :splitter("p2", :sixteen)),
    :remove("ana", :home("p1", 45)),
  ]

  expect lines(steps) == [
    "in office:",
    "  1. remove port pon1 (-2.50 dBm)",
    "in p1:",
    "  2. remove cable f1 (2x6, 300 m, p1 to p2)",
    "  3. install cable f2 (2x6, 300 m, p1 to p2)",
    "in p2:",
    "  4. remove splitter s1 (1:16)",
    "in p1:",
    "  5. remove home ana (45 m drop)",
  ]
}

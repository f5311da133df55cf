// Puts steps into words for whoever is up the pole.
import ./colors
import ./ends { End }
import ./network { Step }
import ./parts { Name, Part }

// The steps are numbered and kept in order, with a heading wherever they move to another box.
pub fn lines(steps: [Step], first_number: Int = 1) -> List<Text> {
  claim is_work_list(result, steps, first_number)

  var lines = List<Text>()
  for index, step in steps {
    if index == 0 or box_of(step) != box_of(steps[index - 1]) { lines.push(heading(step)) }
    lines.push(numbered(first_number + index, step))
  }

  lines
}

// Each step has one line, in order, and the last heading above it names its box. There are no other
// lines.
pub spec fn is_work_list(lines: [Text], steps: [Step], first_number: Int) -> Bool {
  last = steps.last() else return lines.is_empty()
  earlier = steps[..steps.size - 1]
  is_in_same_box = earlier.last() is some(previous) and box_of(previous) == box_of(last)
  start = lines.size - if is_in_same_box { 1 } else { 2 }
  start >= 0
    and (is_in_same_box or lines[start] == heading(last))
    and Int.of(first_number + earlier.size) is some(number)
    and lines[lines.size - 1] == numbered(number, last)
    and is_work_list(lines[..start], earlier, first_number)
}

fn heading(step: Step) -> Text { "in {box_of(step)}:" }

fn numbered(number: Int, step: Step) -> Text { "  {number}. {instruction(step)}" }

pub fn box_of(step: Step) -> Name {
  match step {
    :add(_, part) | :remove(_, part) => part.boxes()[0]
    :correct(correction) => correction.part.boxes()[0]
    :add_box(tap) => tap.box
    :join(end, _) | :cut(end, _) => end.box
  }
}

pub fn instruction(step: Step) -> Text {
  match step {
    :add(name, part) => "install {describe_part(name, part)}"
    :remove(name, part) => "remove {describe_part(name, part)}"
    :add_box(tap) => {
      place = "on {tap.name}, {tap.distance} m from {tap.near_box}"
      "install box {tap.box} {place}; relabel the stretch to {tap.far_box()} as {tap.new_name}"
    }
    :join(first, second) => "join {describe_end(first)} to {describe_end(second)}"
    :cut(first, second) => "cut {describe_end(first)} from {describe_end(second)}"
    :correct(correction) => {
      lengths = "from {correction.old_length()} m to {correction.length} m"
      "correct the length of {correction.name} {lengths}"
    }
  }
}

fn describe_end(end: End) -> Text {
  match end.pin {
    :only => end.part
    :input => "{end.part} input"
    :output(output) => "{end.part} output {output}"
    :fiber(tube, fiber) => "{end.part} {colors.name_of(tube)} tube, {colors.name_of(fiber)} fiber"
  }
}

pub fn describe_part(name: Name, part: Part) -> Text {
  match part {
    :port(power) => "port {name} ({power} dBm)"
    :cable(cable) => {
      size = "{cable.tubes}x{cable.fibers_per_tube}"
      "cable {name} ({size}, {cable.length} m, {cable.from} to {cable.to})"
    }
    :splitter(_, ratio) => "splitter {name} (1:{ratio.outputs})"
    :home(_, drop) => "home {name} ({drop} m drop)"
  }
}

// How the console should put the plain model into words, written without the console's code.
import ./plant { Job, Piece, Plant, Tip, enough, most }

const colors: List<Text> = ["green", "yellow"]  // The model's cables are no larger than 2x2.

pub fn db(level: Int) -> Text {
  "{if level < 0 { "-" } else { "" }}{level.abs() / 100}.{(level.abs() % 100).zero_pad(2)}"
}

// An end as it's written in a command.
pub fn typed(tip: Tip) -> Text {
  match tip.pin[..] {
    [0] => "{tip.name}/in"
    [output] => "{tip.name}/{output}"
    [tube, fiber] => "{tip.name}/{colors[tube - 1]}/{colors[fiber - 1]}"
    else => tip.name
  }
}

// An end as it's written in a work list.
pub fn spoken(tip: Tip) -> Text {
  match tip.pin[..] {
    [0] => "{tip.name} input"
    [output] => "{tip.name} output {output}"
    [tube, fiber] => "{tip.name} {colors[tube - 1]} tube, {colors[fiber - 1]} fiber"
    else => tip.name
  }
}

fn described(name: Str, piece: Piece) -> Text {
  match piece {
    :port(power) => "port {name} ({db(power)} dBm)"
    :cable(from, to, tubes, fibers, meters, _) =>
      "cable {name} ({tubes}x{fibers}, {meters} m, {from} to {to})"
    :splitter(_, outputs) => "splitter {name} (1:{outputs})"
    :home(_, meters) => "home {name} ({meters} m drop)"
  }
}

pub fn instruction(job: Job) -> Text {
  match job {
    :install(name, piece) => "install {described(name, piece)}"
    :remove(name, piece) => "remove {described(name, piece)}"
    :join(a, b) => "join {spoken(a)} to {spoken(b)}"
    :cut(a, b) => "cut {spoken(a)} from {spoken(b)}"
    :box(new) => {
      relabel = "relabel the stretch to {new.far()} as {new.new_name}"
      "install box {new.box} on {new.name}, {new.meters} m from {new.near}; {relabel}"
    }
    :correct(name, piece, meters) => {
      was = piece.meters() else panic("it has a length")
      "correct the length of {name} from {was} m to {meters} m"
    }
  }
}

// Why a job that once fitted doesn't fit this plant.
pub fn misfit(plant: Plant, job: Job) -> Text {
  match job {
    :install(name, _) => "there's already a part named {name}"
    :remove(name, piece) if plant.pieces.get(name) == piece => {
      tips = piece.tips(name)
      is_joined = tips.any(tip => not plant.is_free(tip) and not plant.uncut.has(tip))
      "{name} still has {if is_joined { "joins" } else { "uncut fibers" }}; cut them first"
    }
    :remove(name, _) | :correct(name, _, _) => if plant.pieces.has(name) {
      "{name} has changed"
    } else {
      "there's no part named {name}"
    }
    :join(a, b) => {
      tip = if plant.is_free(a) { b } else { a }
      other = plant.partner(tip) else return "there's no end {typed(tip)} in {tip.box}"
      if plant.uncut.has(tip) {
        return "{typed(tip)} is uncut to {typed(other)}; cut it first"
      }

      "{typed(tip)} is already joined to {typed(other)}"
    }
    :cut(a, b) => "{typed(a)} isn't joined to {typed(b)}"
    :box(new) => {
      piece = plant.pieces.get(new.name) else return "there's no part named {new.name}"
      if not piece.boxes().has(new.near) { return "{new.name} isn't in {new.near}" }
      if piece != new.piece { return "{new.name} has changed" }
      if plant.boxes().has(new.box) { return "there's already a box named {new.box}" }
      "there's already a part named {new.new_name}"
    }
  }
}

pub fn box_for(job: Job) -> Text {
  match job {
    :install(_, piece) | :remove(_, piece) | :correct(_, piece, _) => piece.boxes()[0]
    :join(tip, _) | :cut(tip, _) => tip.box
    :box(new) => new.box
  }
}

pub fn work_list(jobs: [Job], first_number: Int = 1) -> Text {
  var text = "", box = ""
  for index, job in jobs {
    if box_for(job) != box { text.add("  in {box_for(job)}:\n") }
    box = box_for(job)
    text.add("    {first_number + index}. {instruction(job)}\n")
  }

  text
}

// The cuts and joins that a reply lists.
pub fn read_splices(plant: Plant, reply: Str) -> List<Job> {
  var jobs = List<Job>(), box = ""
  for line in reply.lines() {
    if line.strip_prefix("  in ")?.strip_suffix(":") is some(heading) { box = heading }
    if line.cut_text(". cut ").1?.cut_text(" from ") is some((first, some(second))) {
      jobs.push(:cut(read_tip(plant, box, first), read_tip(plant, box, second)))
    }

    if line.cut_text(". join ").1?.cut_text(" to ") is some((first, some(second))) {
      jobs.push(:join(read_tip(plant, box, first), read_tip(plant, box, second)))
    }
  }

  jobs
}

// How many cuts and joins a command drafted.
pub fn tally(jobs: [Job]) -> Text {
  cuts = jobs.count(job => job is :cut(_, _))
  counts = [(cuts, "cut"), (jobs.size - cuts, "join")].filter(((count, _)) => count > 0)
  counts.map(((count, noun)) => count.with_noun(noun, "{noun}s")).join(" and ")
}

pub fn read_tip(plant: Plant, box: Str, text: Str) -> Tip {
  name = text.cut(' ').0
  tips = plant.pieces.get(name)?.tips(name) else []
  tips.first_where(tip => tip.box == box and spoken(tip) == text) else panic("no {text} in {box}")
}

// What's wrong with a home's level, if anything is.
pub fn fault(level: Int) -> Text? {
  if level < enough { return "too weak" }
  if level > most { "too strong" } else { none }
}

// What's said of a customer whom a draft affects.
pub fn effect(before: Int?, after: Int?, goes_down: Bool) -> Text {
  match (before, after) {
    (none, none) => "is left dark"
    (some(_), none) => "is disconnected"
    (none, some(now)) => {
      phrase: Text = if fault(now) is some(wrong) { "left {wrong}" } else { "connected" }
      "is {phrase} ({db(now)} dBm)"
    }
    (some(was), some(now)) if not goes_down and fault(now) is none =>
      "has a new level ({db(now)} dBm, was {db(was)} dBm)"
    (some(was), some(now)) => {
      phrase: Text = if fault(now) is some(wrong) { "left {wrong}" } else { "down during the work" }
      "is {phrase} ({db(now)} dBm, was {db(was)} dBm)"
    }
  }
}

// The reply to `show NAME`, with one space between words.
pub fn shown(plant: Plant, box: Str, name: Str, piece: Piece) -> Text {
  beams = plant.beams()
  var text = ""
  for tip in piece.tips(name).filter(each => each.box == box) {
    text.add(typed(tip))
    how = if plant.uncut.has(tip) { "uncut" } else { "joined" }
    text.add(if plant.partner(tip) is some(other) { " {how} to {typed(other)} " } else { " free " })
    own = beams.first_where(beam => beam.tip == tip)
    incoming = beams.first_where(beam => beam.tip == plant.partner(tip))
    if (own else incoming) is some(beam) { text.add("lit, {db(beam.level)} dBm ") }
  }

  text + "OK {described(name, piece)}"
}

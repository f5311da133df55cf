// Compares the console with a plain model that shares none of its code. The model sends light
// forward from the ports, looks at every home after every step, and tries every spare path.
import random
import ./console { send, send_all }
import ./state { State }

type Tip = (Text, Text)  // A box, and an end as it's written in a command.
type Joins = List<(Tip, Tip)>

// Levels and losses are in hundredths of a dB.
const enough = -2_500
const ports: List<(Text, Int)> = [("pon1", 300), ("pon2", -800)]

const cables: List<(Text, Text, Text, Int)> = [
  ("a", "office", "p1", 70),
  ("b", "p1", "p2", 11),
  ("c", "p2", "office", 350),
  ("d", "p1", "p2", 36),
]

const splitters: List<(Text, Text, Int)> = [
  ("s1", "p1", 730),
  ("s2", "p2", 1_710),
  ("s3", "office", 370),
]

const homes: List<Tip> = [("p1", "h1"), ("p1", "h2"), ("p2", "h3"), ("p2", "h4"), ("p2", "h5")]
const drop_loss = 54

// Only two outputs of each splitter are free for the test. The others are joined to each other.
fn set_up() -> State {
  var state = State()
  send_all(edit state, "open office; add port pon1 3; add port pon2 -8; add splitter s3 1:2")
  send_all(edit state, "add cable a p1 1x2 2000; open p1; add splitter s1 1:4; join s1/3 s1/4")
  send_all(
    edit state,
    "add cable b p2 1x2 300; add cable d p2 1x2 1001; add home h1 100; add home h2 100",
  )
  send_all(edit state, "open p2; add cable c office 1x2 10000; add splitter s2 1:32")
  for output in 3..32 by 2 { send_all(edit state, "join s2/{output} s2/{output + 1}") }
  send_all(edit state, "add home h3 100; add home h4 100; add home h5 100; confirm h1 h2 h3 h4 h5")
  state
}

// Each way through a part: where light goes in, where it comes out, and what's lost.
fn list_passages() -> List<(Tip, Tip, Int)> {
  var found = List<(Tip, Tip, Int)>()
  for n in 1..=2 {
    for (name, from, to, loss) in cables {
      found.push(((from, "{name}/1/{n}"), (to, "{name}/1/{n}"), loss))
      found.push(((to, "{name}/1/{n}"), (from, "{name}/1/{n}"), loss))
    }

    for (name, box, loss) in splitters {
      found.push(((box, "{name}/in"), (box, "{name}/{n}"), loss))
    }
  }

  found
}

fn list_tips() -> List<Tip> {
  var found = Set.of(homes)
  for (name, _) in ports { _ = found.add(("office", name)) }
  for (entry, exit, _) in passages { found.extend([entry, exit]) }
  found.keys()
}

const passages: List<(Tip, Tip, Int)> = list_passages()
const tips: List<Tip> = list_tips()

fn partner(joins: Joins, tip: Tip) -> Tip? {
  for (a, b) in joins {
    if a == tip { return b }
    if b == tip { return a }
  }

  none
}

fn is_fiber(tip: Tip) -> Bool { tip.1.count("/") == 2 }

data Beam { tip: Tip, level: Int, is_split: Bool }

// Every end that light comes out of.
fn beams(joins: Joins) -> List<Beam> {
  var found = ports.map(((name, level)) => Beam { tip: ("office", name), level, is_split: false })
  var done = 0
  while done < found.size {
    beam = found[done]
    done += 1
    next = partner(joins, beam.tip) else continue
    for (entry, exit, loss) in passages {
      if entry != next { continue }
      found.push(Beam {
        tip: exit,
        level: beam.level - 10 - loss,
        is_split: beam.is_split or not is_fiber(exit),
      })
    }
  }

  found
}

fn level_of(joins: Joins, home: Tip) -> Int? {
  feeder = try partner(joins, home)
  beam = try beams(joins).first_where(beam => beam.tip == feeder)
  beam.level - 10 - drop_loss
}

// Every way to bring this beam to the home with enough light, as its count of joins and its level.
fn paths(joins: Joins, beam: Beam, home: Tip, count: Int) -> List<(Int, Int)> {
  var found = List<(Int, Int)>()
  level = beam.level - 10 - drop_loss
  if beam.tip.0 == home.0 and level >= enough { found.push((count + 1, level)) }
  if count == 3 { return found }  // A longer path would come back to one of the three boxes.

  lit = beams(joins).map(each => each.tip)
  for tip in tips {
    if tip.0 != beam.tip.0 or not is_fiber(tip) or lit.has(tip) or partner(joins, tip) is not none {
      continue
    }

    longer = joins + [(beam.tip, tip)]
    added = beams(longer).filter(each => not lit.has(each.tip))
    if not added.all(each => is_fiber(each.tip)) { continue }
    for next in added {
      if partner(longer, next.tip) is none { found.extend(paths(longer, next, home, count + 1)) }
    }
  }

  found
}

fn dbm(level: Int) -> Text {
  "{if level < 0 { "-" } else { "" }}{level.abs() / 100}.{(level.abs() % 100).zero_pad(2)} dBm"
}

fn expect_trace(edit state: State, technician: Str, joins: Joins, home: Tip) {
  expected: Text = match level_of(joins, home) {
    none => "dark"
    some(level) => if level >= enough { dbm(level) } else { "{dbm(level)}, too weak" }
  }

  // The model doesn't say why a home is dark, which comes after a semicolon.
  expect send(edit state, "trace {home.1}", technician)
    .cut(';').0
    .ends_with("OK {home.1}: {expected}")
}

fn expect_suggestion(edit state: State, joins: Joins, home: Tip) {
  sources = beams(joins).filter(beam => beam.is_split and partner(joins, beam.tip) is none)
  options = sources.flat_map(beam => paths(joins, beam, home, 0))
  answer = send(edit state, "suggest {home.1}")
  if options.min_by(((count, level)) => (count, -level)) is some((count, level)) {
    expect answer.count(". join ") == count and answer.contains("would get {dbm(level)};")
  } else {
    expect answer.starts_with("ERR no spare")
  }
}

// `history` has the recorded joins, and then the joins after each step. Whoever has light and is
// dark at any point has to be named, and so does whoever is given too little. A home that never has
// light may have to be, and nobody else does.
fn expect_confirmation(edit state: State, history: [Joins]) {
  demanded = send(edit state, "check").cut_text("OK to go ahead: confirm").1?.words().list() else []
  for home in homes {
    levels = history.map(joins => level_of(joins, home))
    (before, after) = (levels[0], levels[levels.size - 1])
    if before is not none {
      expect demanded.has(home.1) == levels.has(none)
    } else if after is some(level) {
      expect demanded.has(home.1) == (level < enough)
    }
  }

  for name in demanded {
    others = demanded.filter(other => other != name)
    expect send(edit state, "confirm {others.join(" ")}") == "ERR you have to name: {name}"
  }

  send_all(edit state, "confirm {demanded.join(" ")}")
}

test "the console agrees with a plain model" {
  set_time_limit(120s)
  var rng = random.new(each(0..60))
  var state = set_up(), history: List<Joins> = [[]]
  for _ in 0..800 {
    joins = history[history.size - 1]
    first = tips[rng.below(tips.size)]
    neighbors = tips.filter(tip => tip.0 == first.0)
    second = neighbors[rng.below(neighbors.size)]
    send_all(edit state, "open {first.0}")
    match rng.below(20) {
      0 if history.size > 1 => {
        send_all(edit state, "abandon")
        history.truncate(1)
      }
      1 if history.size > 1 => {
        send_all(edit state, "undo")
        _ = history.pop()
      }
      2..=4 if history.size > 1 => {
        expect_confirmation(edit state, history)
        history = [joins]
      }
      5..=7 => {
        is_joined = partner(joins, first) is not none
        expect send(edit state, "cut {first.1}").contains("OK step") == is_joined
        if is_joined {
          history.push(joins.filter(((a, b)) => a != first and b != first))
        }
      }
      else => {
        // Random joins would seldom light a home, so most of those that carry no light are skipped.
        if not beams(joins).any(beam => beam.tip == first) and rng.below(12) > 0 { continue }
        are_free =
          first != second and partner(joins, first) is none and partner(joins, second) is none
        expect send(edit state, "join {first.1} {second.1}").starts_with("OK") == are_free
        if are_free { history.push(joins + [(first, second)]) }
      }
    }

    drafted = history[history.size - 1]
    home = homes[rng.below(homes.size)]
    expect_trace(edit state, "rui", drafted, home)
    expect_trace(edit state, "eva", history[0], home)
    if partner(drafted, home) is none { expect_suggestion(edit state, drafted, home) }
  }
}

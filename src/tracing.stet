// Puts a home's route and its strength into words.
import ./ends { End }
import ./light
import ./network { Network }
import ./parts { Db, Name }
import ./reply { Reply }

pub fn trace(network: Network, home: Name) -> Reply {
  (start, drop) = network.drop_of(home)
  var rows: List<List<Text>> = [[start.box, home, "{drop} m drop", lost(light.drop_loss(drop))]]
  route = light.route(network, start)
  for end in route {
    rows.push([end.box, ""] + describe_link(network, end))
    rows.push([end.box, end.label()] + describe_origin(network, end))
  }

  level = light.measure(network, home)
  var summary = "{home}: {describe_level(level)}"
  if level is none { summary.add("; {why_dark(network, start, route)}") }
  Reply { lines: reply.columns(rows, [:left, :left, :left, :right]), summary }
}

// What happens to the light between this end and its mate.
fn describe_link(network: Network, end: End) -> List<Text> {
  if network.is_uncut(end) { ["uncut", lost(0)] } else { ["join", lost(light.join_loss)] }
}

fn lost(loss: Db) -> Text { "{-loss} dB" }

// What happens to the light before it comes out of this end.
fn describe_origin(network: Network, end: End) -> List<Text> {
  match (light.origin(network, end), network.part(end.part)) {
    (:laser(power), _) => ["port", "{power} dBm"]
    (:passed(from, loss), :cable(cable)) => ["{cable.length} m from {from.box}", lost(loss)]
    (:passed(_, loss), _) => ["splitter", lost(loss)]
    (:nowhere, _) => []
  }
}

fn why_dark(network: Network, start: End, route: [End]) -> Text {
  var farthest = start
  if route.last() is some(last) {
    :passed(from, _) =
      light.origin(network, last) else return "no light comes out of {last.label()} in {last.box}"
    farthest = from
  }

  if network.mate(farthest) is none { return "{farthest.label()} isn't joined in {farthest.box}" }
  joins = route.count(end => not network.is_uncut(end))
  if joins < light.max_joins { "the fiber runs in a loop" } else { "it's too far away" }
}

fn describe_level(level: Db?) -> Text {
  dbm = level else return "dark"
  match light.strength(dbm) {
    :too_weak => "{dbm} dBm, too weak"
    :usable => "{dbm} dBm"
    :too_strong => "{dbm} dBm, too strong"
  }
}

// Puts a home's route and its strength into words.
import ./ends { End }
import ./light
import ./network { Network }
import ./parts { Db, Name }
import ./reply { Reply }

pub fn trace(network: Network, home: Name) -> Reply {
  (start, drop) = network.drop_of(home)
  var rows: List<List<Text>> = [[start.box, home, "{drop} m drop", "-{light.drop_loss(drop)} dB"]]
  for end in light.route(network, start) {
    rows.push([end.box, "", "join", "-{light.join_loss} dB"])
    rows.push([end.box, end.label()] + passage(network, end))
  }

  summary = "{home}: {describe_level(light.level_at_home(network, home))}"
  Reply { lines: reply.columns(rows, [:left, :left, :left, :right]), summary }
}

// What happens to the light before it comes out of this end.
fn passage(network: Network, end: End) -> List<Text> {
  match (light.origin(network, end), network.part(end.part)) {
    (:laser(power), _) => ["port", "{power} dBm"]
    (:passed(from, loss), :cable(cable)) => ["{cable.length} m from {from.box}", "-{loss} dB"]
    (:passed(_, loss), _) => ["splitter", "-{loss} dB"]
    (:nowhere, _) => ["no light comes out here"]
  }
}

pub fn describe_level(level: Db?) -> Text {
  dbm = level else return "dark"
  if light.is_enough(dbm) { "{dbm} dBm" } else { "{dbm} dBm, too weak" }
}

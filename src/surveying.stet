// Finds what's spare in one box, for the search in spares.stet.
import ./ends { End }
import ./light
import ./network { Network }
import ./parts { Db, Name }

// A free end that's lit by a splitter's output, either right there or through cables, and isn't too
// strong for a home.
pub data Source { end: End, level: Db }

// A fiber that's free at both ends. It may already be joined through other boxes on the way.
pub data Strand { near: End, far: End, loss: Db }

// The box's strongest source, and its best strand to each other box.
pub data Survey { source: Source? = none, strands: Map<Name, Strand> = Map() }

// `input_levels` has the light that goes into each splitter seen so far, so none is traced twice.
pub fn survey(network: Network, box: Name, edit input_levels: Map<End, Db?>) -> Survey {
  var found = Survey {}
  for (name, part) in network.parts_in(box) {
    for end in ends.of_part(name, part, box) {
      if network.mate(end) is not none { continue }
      match follow(network, end) {
        :splitter(input, loss) => {
          level = input_levels.get_or_insert_by(input, () => light.level_into(network, input))
          source = Source { end, level: (level else continue) - loss }
          if light.strength(source.level) is :too_strong { continue }
          if found.source is some(best) and best.level >= source.level { continue }
          found.source = source
        }
        :strand(strand) => {
          edit best = found.strands.get_or_insert(strand.far.box, strand)
          if strand.loss < best.loss { best = strand }
        }
        :unusable => {}
      }
    }
  }

  found
}

type Spare = splitter(input: End, loss: Db) | strand(Strand) | unusable

// Follows a free end through cables, to see what's behind it.
fn follow(network: Network, near: End) -> Spare {
  var at = near, loss: Db = 0
  for _ in 0..light.max_joins {
    :passed(far, part_loss) = light.origin(network, at) else return :unusable
    loss += part_loss
    if far.pin is :input { return :splitter(far, loss) }
    at = network.mate(far) else return :strand(Strand { near, far, loss })
    loss += light.join_loss
  }

  :unusable
}

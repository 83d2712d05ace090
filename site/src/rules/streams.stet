// Cuts the drips into the piece that each space has to draw.
import ./drips { endangered_by, trace_drip }
import ./food { StackingOrder }
import ./spaces { Space }

pub data Stream { source: Size, is_hazard: Bool }

// The drip that comes into a space from above, and the one that falls through its shelf. A bin
// stops whatever lands on it, so there's at most one of each.
pub data Flow { entering: Stream? = none, leaving: Stream? = none }

pub fn flows_through(spaces: [Space], order: StackingOrder) -> List<Flow> {
  var flows = List.filled(spaces.size, Flow {})
  for source, space in spaces {
    if space.bin() is none { continue }
    drip = trace_drip(spaces, source)
    stream = Stream { source, is_hazard: endangered_by(spaces, order, source) is not none }
    for at in source..drip.to {
      flows[at].leaving = stream
      flows[at + 1].entering = stream
    }

    if drip.lands_on == :floor { flows[drip.to].leaving = stream }
  }

  flows
}

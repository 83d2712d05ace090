// Cuts the drips into the piece that each space has to draw.
import ./drips { endangered_by, is_exposed, is_hazard, is_hazard_source, trace_drip }
import ./food { StackingOrder }
import ./spaces { Space }

pub data Stream { source: Size, is_hazard: Bool }

// The drip that comes into a space from above, and the one that falls through its shelf. A bin
// stops whatever lands on it, so there's at most one of each.
pub data Flow { entering: Stream? = none, leaving: Stream? = none }

// The drips of the bins before `source` have been drawn, and its own as far as `reached`.
spec fn shows_drips(
  flows: [Flow],
  spaces: [Space],
  order: StackingOrder,
  source: Int,
  reached: Int,
) -> Bool {
  flows.size == spaces.size and every to, flow in flows {
    (every from: Size {
      (flow.entering?.source == from)
        == (is_exposed(spaces, from, to)
          and spaces[from].bin() is not none
          and (from < source or (from == source and to <= reached)))
    })
      and if flow.entering is some(stream) {
        stream.is_hazard == is_hazard_source(spaces, order, stream.source)
      }
  }
}

pub fn flows_through(spaces: [Space], order: StackingOrder) -> List<Flow> {
  claim result.size == spaces.size

  // A bin is marked as endangered just when a hazard lands on it.
  claim every to, space in spaces {
    (space.bin() is not none and result[to].entering?.is_hazard == true)
      == any from: Size { is_hazard(spaces, order, from, to) }
  }

  var flows = List.filled(spaces.size, Flow {})
  for source, space in spaces {
    invariant shows_drips(flows, spaces, order, source, source)

    if space.bin() is none { continue }
    drip = trace_drip(spaces, source)
    stream = Stream { source, is_hazard: endangered_by(spaces, order, source) is not none }
    for at in source..drip.to {
      invariant shows_drips(flows, spaces, order, source, at)

      flows[at].leaving = stream
      flows[at + 1].entering = stream
    }

    if drip.lands_on == :floor { flows[drip.to].leaving = stream }
  }

  flows
}

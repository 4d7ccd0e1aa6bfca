// The notices that have affected a list since its owner last looked.
import ./amounts { Amount }
import ./ordering { Order }
import ./state { State }

// Returns their ids, newest first. Only the parts that the lines pass through now need looking at,
// since wherever a chain has changed, it still reaches the part whose notice changed it.
pub fn since(db: State, last_read: Int, lines: [Amount], order: Order) -> List<Int> {
  var numbers = Set.of(lines.map(line => line.number))
  for found in order.traces {
    trace = found else continue
    for step in trace.steps { numbers.extend(step.gives.map(it => it.number)) }
  }

  ids = numbers.filter_map(number => db.parts.get(number)?.notice_id)
  ids.filter(id => id > last_read).sorted().reversed()
}

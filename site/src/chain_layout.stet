// Places the parts of a chain on a grid, so that every replacement runs from left to right.
import ../../src/explaining { ShownLine, ShownStep }
import ../../src/shown { ShownAmount }

// `amount` has all the pieces that reach the part, by any route.
pub data Box { amount: ShownAmount, column: Int = 0, row: Int = 0 }

// This relies on the order of the steps, in which a part is replaced after all that leads to it.
pub fn lay_out(line: ShownLine) -> Map<Text, Box> {
  var boxes = Map<Text, Box>(), parents = Map<Text, Text>()
  boxes[line.asked.number] = Box { amount: line.asked }

  // A part goes just after the furthest of those that it replaces, which counts as its parent.
  for step in line.steps {
    column = boxes[step.takes.number].column + 1
    for given in step.gives {
      edit box =
        boxes.get_or_insert(given.number, Box { amount: ShownAmount { ..given, pieces: 0 } })
      box.amount.pieces += given.pieces
      if column > box.column {
        box.column = column
        parents[given.number] = step.takes.number
      }
    }
  }

  assign_rows(edit boxes, line, parents)
  boxes
}

// A part shares its first child's row, and each child gets the rows that its own children need.
fn assign_rows(edit boxes: Map<Text, Box>, line: ShownLine, parents: Map<Text, Text>) {
  var heights = Map<Text, Int>()
  for step in line.steps.reversed() {
    needed = children(step, parents).sum(child => heights.get(child) else 1)
    heights[step.takes.number] = max(1, needed)
  }

  for step in line.steps {
    var row = boxes[step.takes.number].row
    for child in children(step, parents) {
      boxes[child].row = row
      row += heights.get(child) else 1
    }
  }
}

fn children(step: ShownStep, parents: Map<Text, Text>) -> List<Text> {
  step.gives.map(it => it.number).filter(number => parents[number] == step.takes.number)
}

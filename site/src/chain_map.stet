// A drawing of how one old part branches into current ones.
import ../../src/explaining { ShownLine }
import ./chain_layout { Box }

// A larger map would be too tangled to help, and the steps say the same in words.
const max_steps = 30

const box_height = 46
const row_gap = 18
const column_gap = 56
const character_width = 8

pub view ChainMap(line: ShownLine) {
  if line.steps.size > max_steps or line.steps.all(step => step.gives.is_empty()) { return }

  boxes = chain_layout.lay_out(line)
  longest = boxes.map((number, box) => max(number.size, caption(box).size * 4 / 5)).max() else 0
  box_width = longest * character_width + 24
  width = boxes.map((_, box) => left(box, box_width) + box_width).max() else 0
  height = boxes.map((_, box) => top(box) + box_height + row_gap).max() else 0

  <div class="map" tabindex="0" role="img" aria-label="A map of the steps that follow">
    <svg width={width + 2} height={height} viewBox="-1 0 {width + 2} {height}">
      for step in line.steps key step.takes.number {
        for given in step.gives {
          <path d={arrow(boxes[step.takes.number], boxes[given.number], box_width)}/>
        }
      }
      for number, box in boxes key number {
        <g
          class="box is-{box.amount.standing.name}"
          transform="translate({left(box, box_width)} {top(box)})"
        >
          <rect width={box_width} height={box_height} rx="6"/>
          <text class="part-number" x="12" y="19">{number}</text>
          <text class="caption" x="12" y="36">{caption(box)}</text>
        </g>
      }
    </svg>
  </div>
}

fn caption(box: Box) -> Text {
  "{box.amount.pieces.with_noun("piece", "pieces")}, {box.amount.standing.name}"
}

fn left(box: Box, box_width: Int) -> Int { box.column * (box_width + column_gap) }
fn top(box: Box) -> Int { row_gap + box.row * (box_height + row_gap) }

// An arrow that skips a column goes along the gap between two rows, so that it crosses no box.
fn arrow(from: Box, to: Box, box_width: Int) -> Text {
  (start_x, start_y) = (left(from, box_width) + box_width, top(from) + box_height / 2)
  (end_x, end_y) = (left(to, box_width), top(to) + box_height / 2)
  var path = "M {start_x} {start_y}"
  if to.column == from.column + 1 {
    path.add(bend(start_x, start_y, end_y))
  } else {
    lane = if start_y < end_y { top(to) - row_gap / 2 } else { top(to) + box_height + row_gap / 2 }
    path.add(
      "{bend(start_x, start_y, lane)} H {end_x - column_gap}{bend(end_x - column_gap, lane, end_y)}"
    )
  }

  "{path} m -6 -4 l 6 4 l -6 4"
}

// Crosses the gap between two columns, and ends level.
fn bend(x: Int, from_y: Int, to_y: Int) -> Text {
  (middle, end) = (x + column_gap / 2 - 4, x + column_gap)
  " C {middle} {from_y} {middle} {to_y} {end - 8} {to_y} H {end}"
}

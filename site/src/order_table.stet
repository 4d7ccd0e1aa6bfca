// The packs to order, and what can't be ordered.
import icons { Icon }
import extra/data_table
import ../../src/explaining { Gap, OrderRow, ShownOrder, Source }
import ./part_views { LinkedPieces, PartLink }

pub view OrderTable(rows: List<OrderRow>, shows_sources: Bool = true) {
  live columns = [
    data_table.column("number", "Current part", cell_class: "wrap", also_shows: ["description"]),
    data_table.column(
      "sources",
      "Comes from",
      hidden: not shows_sources,
      cell_class: "wrap",
      has_data: false,
    ),
    data_table.column("needed", "Needed"),
    data_table.column("pack_size", "Pack size"),
    data_table.column("packs", "Packs to order"),
    data_table.column("surplus", "Surplus"),
  ]
  var sort = ""

  // An order is read and printed whole, so it's all on one page.
  live query = data_table.Query { sort: @sort, page_size: max(1, rows.size) }
  live table =
    data_table.table(rows, row => row.number, @columns, @query, on.query: @sort = value.sort)

  <data_table.Table table={@table} label="Order" class="order" empty="There's nothing to order.">
    view cell(row, field) {
      match field {
        "number" => <div class="two-lines">
          <PartLink number={row.number}/>" "<small>{row.description}</small>
        </div>
        "sources" => <small class="sources">{sources_text(row.number, row.sources)}</small>
        "packs" => <strong class="packs">{row.packs.with_commas()}</strong>
        "needed" => "{row.needed.with_commas()}"
        "pack_size" => "{row.pack_size.with_commas()}"
        else => "{row.surplus.with_commas()}"
      }
    }
  </data_table.Table>
}

// As in "6 for KIT-P200 + 2 as listed".
pub fn sources_text(number: Str, sources: [Source]) -> Text {
  sources.map(it => "{it.pieces.with_commas()} {origin(number, it)}").join(" + ")
}

fn origin(number: Str, source: Source) -> Text {
  if source.number == number { "as listed" } else { "for {source.number}" }
}

// `on.correct` is given a number that isn't in the catalog, and the one that the buyer meant.
pub view Gaps(order: ShownOrder, on.correct: (Text, Text)) {
  live too_large = order.lines.filter(line => line.is_too_large)

  if order.gaps.is_empty() and @too_large.is_empty() { return }
  <div class="gaps">
    <h3><Icon name={icons.triangle_alert}/>"Left out of the order"</h3>
    <ul>
      for gap in order.gaps key gap.missing.number {
        <GapRow gap={gap} on.pick={await on.correct((copy gap.missing.number, value))}/>
      }
      for i, line in @too_large key i {
        <li>
          <LinkedPieces amount={line.asked}/>" comes to more than a billion pieces of one part."
        </li>
      }
    </ul>
  </div>
}

view GapRow(gap: Gap, on.pick: Text) {
  <li>
    <LinkedPieces amount={gap.missing}/>
    if gap.missing.standing is :unknown {
      " isn't in the catalog."
    } else {
      " is discontinued, and nothing replaces it."
    }
    if gap.sources.any(it => it.number != gap.missing.number) {
      <small>" That's {sources_text(gap.missing.number, gap.sources)}."</small>
    }
    for number in gap.lookalikes {
      " "
      <button class="small outlined screen-only" on.click={await on.pick(number)}>
        "Change it to {number}"
      </button>
    }
  </li>
}

pub view TooManySteps() {
  <div class="gaps">
    <h3><Icon name={icons.triangle_alert}/>"This list has too many steps to show"</h3>
    "Split it into shorter lists to see what to order. Its lines are all below."
  </div>
}

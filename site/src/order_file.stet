// An order as a CSV file for a spreadsheet. It's no good for a program to read, since a number such
// as 00123 gets a ' in front.
import csv
import page { Files }
import ../../src/explaining { ShownOrder }
import ../../src/shown { ShownAmount }
import ./order_table { sources_text }

pub fn download(list_name: Str, order: ShownOrder) {
  // Without the byte-order mark, Excel garbles letters that aren't ASCII.
  Files.download(Files.from_bytes("{list_name}.csv", "text/csv", "\u{feff}{as_csv(order)}"))
}

// What's left out has rows too, with no packs, so that it isn't forgotten once the file is sent on.
fn as_csv(order: ShownOrder) -> Text {
  var out = csv.Writer.for_people(',', [:words, :words])
  out.write_row(["Part", "Description", "Needed", "Pack size", "Packs to order", "Surplus", "Note"])
  for row in order.rows {
    figures = [row.needed, row.pack_size, row.packs, row.surplus].map(figure => "{figure}")
    out.write_row([row.number, row.description] + figures + [sources_text(row.number, row.sources)])
  }

  for gap in order.gaps {
    write_left_out(edit out, gap.missing, gap.description, gap.missing.standing.label)
  }

  for line in order.lines {
    if line.is_too_large {
      write_left_out(edit out, line.asked, line.description, "Comes to too many pieces")
    }
  }

  out.take_text()
}

fn write_left_out(edit out: csv.Writer, amount: ShownAmount, description: Str, why: Str) {
  out.write_row([amount.number, description, "{amount.pieces}", "", "", "", "Left out: {why}"])
}

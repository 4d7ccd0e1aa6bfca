// Refuses a row if a comma that separates two of its cells may really be inside one number. Each
// section is one of the rules for commas in README.md.
import unicode
import ./headings { Headings }
import ./numbers { is_digits, make_thousands, whole_number }
import ./rows { Row, Unreadable }

pub fn check_without_headings(row: Row) {
  if row.separator == ',' and ends_in_thousands(row) {
    fail Unreadable {
      message: "Put a space after the comma, or take it out if it marks thousands.",
    }
  }
}

// The row has to have a cell for each column that needs one.
pub fn check_under_headings(row: Row, headings: Headings) {
  if row.separator != ',' { return }
  doubted = comma_like_thousands(row, headings) else comma_with_other_count(row, headings)
  if doubted is some(at) {
    fail Unreadable {
      message: "If “{pair_at(row, at)}” is one number, take out its comma. If not, put a space after it, or paste the cells from a spreadsheet.",
    }
  }
}

// A comma goes by the position of the cell before it.
fn pair_at(row: Row, at: Int) -> Text { "{row.cell(at)},{row.cell(at + 1)}" }

// ## Another count
// An unquoted comma between two digits may be inside a number, unless it ends a part number or a
// description. A row that leaves off its last cells has room for such commas.

// Returns one of those, if the row could then have another count.
fn comma_with_other_count(row: Row, headings: Headings) -> Int? {
  count_at = try headings.position(:count)
  written = try whole_number(row.cell(count_at))

  // Each comma that's inside a number before the count moves that one cell along. Taking them all
  // moves it furthest, and it could be at any cell up to there.
  var joined = List<Int>()
  for column in 0..count_at {
    if headings.holds_text[column] { continue }
    while row.runs_on.get(column + joined.size) == true { joined.push(column + joined.size) }
  }

  // Only a row that has a count of 0 can leave off its new part.
  room_with_zero = row.size - 1 - headings.last_filled
  room = row.size - 1 - headings.last_needed
  for moved in 0..=min(joined.size, room_with_zero) {
    at = count_at + moved
    count = whole_number(row.cell(at)) else continue
    if count != written and (moved <= room or count == "0") { return joined[0] }
    if moved < room and row.runs_on[at] and whole_number(pair_at(row, at)) is not none { return at }
  }

  none
}

// ## Just like thousands
// Two cells that look just like 1,500 are doubted even if they're quoted, or the first is a
// description.

// Returns the first such comma that would be inside the count, or would move a cell that's read.
fn comma_like_thousands(row: Row, headings: Headings) -> Int? {
  if row.size <= headings.last_needed + 1 { return none }
  count_at = try headings.position(:count)
  has_other_count = any at in count_at + 1..row.size { is_digits(row.cell(at).cut(' ').0) }
  for at in 0..row.size - 1 {
    moves_cells = not headings.has_part_numbers(at)
      and at < headings.last_read
      and (at > count_at or has_other_count)
    if (at == count_at or moves_cells)
        and make_thousands(row.written[at].trim_start(), row.written[at + 1].cut(' ').0) {
      return at
    }
  }

  none
}

// ## With no headings
// "A 1,500" could be 1,500 of the part A, or 500 of the part "A 1".

fn ends_in_thousands(row: Row) -> Bool {
  [before, after] = row.written[..row.size] else return false
  (last_word, digits) = (before.cut_last(' ').1 else return false, unicode.trim(after))
  after.starts_with(digits) and make_thousands(last_word, digits)
}

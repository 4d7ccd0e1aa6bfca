// The values that people type. A form shows the message that follows each `where`.

pub type Quantity = Int where 1 <= it <= 1_000_000, "Enter a whole number from 1 to 1,000,000."
pub type PackSize = Int where 1 <= it <= 100_000, "Enter a whole number from 1 to 100,000."

// How many of a new part stand in for one old part.
pub type Ratio = Int where 1 <= it <= 1_000, "Enter a whole number from 1 to 1,000."

pub const max_replacements = 20

pub type Reason = Text
  where not it.is_blank() and it.char_count() <= 500, "Tell buyers why, in up to 500 characters."

pub type Description = Text
  where not it.is_blank() and it.char_count() <= 120, "Describe it in up to 120 characters."

pub type ListName = Text
  where not it.is_blank() and it.char_count() <= 80, "Enter a name of up to 80 characters."

// Lists are held in memory and worked out afresh, so these keep one buyer from slowing the rest.
pub const max_lines = 1_000
pub const max_lists = 100

pub data NewPart { number: TypedNumber, description: Description, pack_size: PackSize }
pub data TypedLine { number: TypedNumber, quantity: Quantity }
pub data TypedReplacement { number: TypedNumber, quantity: Ratio = 1 }

pub const max_sheet_rows = 5_000
pub const too_many_rows = "A sheet can have up to 5,000 rows besides its headings. Split the sheet."

// The code of the refusal that a sheet gets if its preview is out of date.
pub const stale_preview = "stale_preview"

// A row of a maker's sheet. `replacement` is none if it says that nothing replaces the old part.
pub data SheetRow {
  line: Int,
  old_part: TypedNumber,
  description: Description?,
  replacement: TypedReplacement?,
  reason: Reason?,
}

// A part number as a person wrote it. `part_number` gives the spelling that the catalog uses.
pub type TypedNumber = Text
  where is_part_number(it),
    "Enter up to 40 letters, digits, spaces or - . / _ + #, starting with a letter or a digit."

const letters_and_digits = ascii_set_where(c => c is 'a'..='z' | 'A'..='Z' | '0'..='9')
const punctuation = ascii_set(" -./_+#")

pub fn is_part_number(typed: Str) -> Bool {
  number = part_number(typed)
  1 <= number.size <= 40
    and letters_and_digits.has(number[0])
    and number.bytes.all(c => letters_and_digits.has(c) or punctuation.has(c))
}

// Case and spare spaces never tell two parts apart. Punctuation may, as in M1.6 and M16.
pub fn part_number(typed: Str) -> Text {
  typed.upper_ascii().split(' ').list().filter(word => not word.is_empty()).join(" ")
}

// Old lists often have a number with other punctuation, which is worth suggesting but not assuming.
pub fn without_punctuation(number: Str) -> Text {
  number.bytes.filter(c => letters_and_digits.has(c)).utf8_lossy()
}

expect part_number("  brg 6204  2rs ") == "BRG 6204 2RS"
expect is_part_number(each("a", " m8x1.25 ", "3/4-NPT #2"))
expect not is_part_number(each("", " ", "..", "=A1", "A,B", "Ø20", "A".repeat(41)))

// The columns that are read from a list, from an import of parts and from a maker's sheet.

// What a column holds. The `count` is of pieces, as a quantity or a pack size.
pub type Field = part | new_part | description | reason | count

// What a text has to have of a column. If that's just its heading, or nothing, a cell may be blank.
pub type Need = every_cell | heading | nothing

// `headings` has the plain names that the column may go by, in lower-case letters alone, and
// `title` is the one to suggest. Its `vague_headings` may mean something else. If it `takes_best`,
// a text may have several of all those, and the earliest here is the one that's read.
pub data Column {
  field: Field,
  label: Text,
  title: Text,
  headings: List<Text>,
  vague_headings: List<Text> = [],
  takes_best: Bool = true,
  need: Need = :every_cell,
}

pub fn Column.goes_by(self, name: Text) -> Bool { @headings.has(name) or @vague_headings.has(name) }

const part_column = Column {
  field: :part,
  label: "a part number",
  title: "Part",
  headings: ["partnumber", "partno", "pn", "part"],
  vague_headings: ["sku", "number"],
}

pub const quantity_column = Column {
  field: :count,
  label: "a quantity",
  title: "Qty",
  headings: ["quantity", "qty"],
  vague_headings: ["pieces", "pcs"],
  takes_best: false,
}

pub const description_column = Column {
  field: :description,
  label: "a description",
  title: "Description",
  headings: ["description", "name"],
}

const pack_column = Column {
  field: :count,
  label: "a pack size",
  title: "Pack size",
  headings: ["packsize"],
  vague_headings: ["pack"],
}

// A row that has no headings has its cells in this order, and a message names them in it.
pub const list_columns: List<Column> = [part_column, quantity_column]
pub const import_columns: List<Column> = [part_column, description_column, pack_column]

pub const sheet_columns: List<Column> = [
  Column { field: :part, label: "an old part", title: "Old part", headings: ["oldpart"] },
  Column {
    field: :new_part,
    label: "a new part",
    title: "New part",
    headings: ["newpart"],
    need: :heading,
  },
  Column { ..description_column, headings: ["description"], need: :nothing },
  Column {
    field: :reason,
    label: "a reason",
    title: "Reason",
    headings: ["reason"],
    need: :nothing,
  },
  quantity_column,
]

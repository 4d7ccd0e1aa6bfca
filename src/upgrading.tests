import bytes
import codec
import server/private_rows { Private }

// A row of State.lists, as the last release with PartsListV1 wrote it. No two fields are the same.
const saved_v1 = "827559b3b98b740a6015df30c831356f3b869d9d47b78eb9d8c7eee3046106434f6c641a40420f03086101610509a103d85d766baac40741410c610243616e6e"

test "a list that an earlier release saved opens with its lines, and with what was read" {
  cell = codec.from_hex(saved_v1) else panic("it's hex")
  expect bytes.read_row<Private<PartsList>>(cell) == Private("ann", PartsList {
    name: "Old",
    lines: [Line { id: 7, number: "A", quantity: 12 }],
    last_line_id: 8,
    notice_marks: ReadMarks { news_after: 3, read: Set.of([5]), legacy_unread: Set.of([2]) },
    change_marks: ReadMarks { news_after: 4, read: Set.of([6]), legacy_unread: Set.of([1]) },
    revision: 9,
    changed_at: Moment.epoch() + 1s,
  })
}

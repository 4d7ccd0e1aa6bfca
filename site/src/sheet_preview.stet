// What a maker's sheet would do, with a table for each kind of thing.
import fields
import extra/data_table { Column }
import ../../share/problems { Problem }
import ../../src/importing { Preview }
import ../../src/planning { Draft, Plan }
import ./notice_card { NoticeCard }
import ./part_views { Pieces }

pub view SheetPreview(preview: Preview, on.publish) {
  live plan = preview.plan
  live notices = part_rows(preview, @plan.notices.map(it => (it.line, copy it.number)))
  live overruling = @notices.filter(row => @plan.notices[row.at].overrules is not none)
  live others = @notices.filter(row => @plan.notices[row.at].overrules is none)
  live passed_over = part_rows(preview, @plan.passed_over.map(it => (it.line, copy it.number)))

  // Those with a warning come first, so that none is left on a later page.
  live entries = part_rows(preview, @plan.entries.map(it => (it.line, copy it.number)))
    .sorted_by(row => not has_warning(preview, row))
  live doubtful = @entries.count(row => has_warning(preview, row))

  <section>
    <header>
      <hgroup><h2>"Preview"</h2><p role="status">{verdict(preview)}</p></hgroup>
      if @plan.problems.is_empty() and not @plan.notices.is_empty() {
        <button class="primary" on.click={await on.publish()}>
          "Publish {@plan.notices.size.with_noun("notice", "notices")}"
        </button>
      }
    </header>
    <dl class="stats">
      <Count label="Problems" count={@plan.problems.size}/>
      <Count label="Notices that overrule" count={@overruling.size}/>
      <Count label="Other notices" count={@others.size}/>
      <Count label="Parts to enter" count={@entries.size}>
        if @doubtful > 0 {
          <dd class="warning">"{@doubtful.with_commas()} with a warning"</dd>
        }
      </Count>
      <Count label="Parts passed over" count={@passed_over.size}/>
    </dl>
  </section>
  <Problems problems={@plan.problems}/>
  <Parts
    title="Notices that overrule another"
    preview={preview}
    rows={@overruling}
    others={[("outcome", "Replaced by"), ("reason", "Reason"), ("in_force", "In force now")]}
  />
  <Parts
    title="Other notices"
    preview={preview}
    rows={@others}
    others={[("outcome", "Replaced by"), ("reason", "Reason")]}
  />
  <Parts
    title="Parts to enter"
    preview={preview}
    rows={@entries}
    others={[("pack_size", "Pack size"), ("warning", "Warning")]}
  />
  <Parts title="Parts passed over" preview={preview} rows={@passed_over} others={[("why", "Why")]}/>
}

fn verdict(preview: Preview) -> Str {
  if not preview.plan.problems.is_empty() { return "A sheet with a problem can't be published." }
  if preview.plan.notices.is_empty() { return "There's nothing to publish." }
  "Nothing has been saved yet."
}

view Count(label: Str, count: Int, children: view()) {
  <div><dt>{label}</dt><dd>{count.with_commas()}</dd>children()</div>
}

// What a table sorts and searches by. `at` is the position, in its own list, of what the row shows.
data Row { at: Int, line: Int, number: Text = "", text: Text }

Row is fields.Fields

// Each of `parts` is a line and a number.
fn part_rows(preview: Preview, parts: [(Int, Text)]) -> List<Row> {
  List.filled_by(parts.size, at => {
    (line, number) = parts[at]
    Row { at, line, number, text: preview.descriptions[number] }
  })
}

fn line_column() -> Column { data_table.column("line", "Line", width: 80) }

// Each of `others` is a name that PartCell knows, and its heading.
fn part_columns(others: [(Text, Text)]) -> List<Column> {
  part = data_table.column("number", "Old part", cell_class: "wrap", also_shows: ["text"])
  rest = others.map(it => data_table.column(it.0, it.1, cell_class: "wrap", has_data: false))
  [line_column(), part] + rest
}

// `children` is the table itself.
view Listing(title: Str, table: data_table.table<Row>, children: view()) {
  count = table.records.size

  if count == 0 { return }
  <section aria-label={title}>
    <h2>"{title} " <span class="badge">{count.with_commas()}</span></h2>
    if count > 10 {
      <data_table.Search table={table} label="Search {title.lower_ascii()}"/>
    }
    children()
    if count > 10 {
      <data_table.Footer table={table} label="Pages of {title.lower_ascii()}"/>
    }
  </section>
}

view Line(line: Int) { <span class="narrow-only">"Line "</span>"{line}" }

pub view Problems(problems: List<Problem>) {
  live rows = List.filled_by(problems.size, at => {
    Problem { lines, message } = problems[at]
    where_all = if lines.size > 1 {
      " It's on lines {lines.map(it => "{it}").join(", ")}."
    } else {
      ""
    }

    Row { at, line: lines[0], text: "{message}{where_all}" }
  })

  live columns = [line_column(), data_table.column("text", "Problem", cell_class: "wrap")]
  live table = data_table.table(@rows, row => "{row.at}", @columns)

  <Listing title="Problems" table={@table}>
    <data_table.Table table={@table} label="Problems">
      view cell(row, field) {
        if field == "line" {
          <Line line={row.line}/>
        } else {
          <span class="danger">{row.text}</span>
        }
      }
    </data_table.Table>
  </Listing>
}

view Parts(title: Str, preview: Preview, rows: List<Row>, others: List<(Text, Text)>) {
  live columns = part_columns(others)
  live table = data_table.table(rows, row => "{row.at}", @columns)

  <Listing title={title} table={@table}>
    <data_table.Table table={@table} label={title}>
      view cell(row, field) { <PartCell preview={preview} row={row} field={field}/> }
    </data_table.Table>
  </Listing>
}

view PartCell(preview: Preview, row: Row, field: Str) {
  Plan { notices, passed_over, .. } = preview.plan

  match field {
    "line" => <Line line={row.line}/>
    "number" => <div class="two-lines">
      <span class="part-number">{row.number}</span>" "<small>{row.text}</small>
    </div>
    "outcome" => <Outcome preview={preview} draft={notices[row.at]}/>
    "reason" => <span class="why">{notices[row.at].reason}</span>
    "in_force" => if notices[row.at].overrules is some(id) {
      <NoticeCard notice={preview.overruled[id]}/>
    }
    "pack_size" => "1"
    "warning" => if has_warning(preview, row) {
      <span class="warning">
        "Differs only in punctuation from {preview.lookalikes[row.number].join(", ")}."
      </span>
    }
    else => "Notice {passed_over[row.at].notice_id} already says the same."
  }
}

fn has_warning(preview: Preview, row: Row) -> Bool { not preview.lookalikes[row.number].is_empty() }

view Outcome(preview: Preview, draft: Draft) {
  if draft.status is :replaced(replacements) {
    <div>
      for it in replacements {
        <div>
          <Pieces count={it.quantity} number={it.number}/>
          " "<small class="muted">{preview.descriptions[it.number]}</small>
        </div>
      }
    </div>
  } else {
    <strong class="danger">"Nothing. It's discontinued."</strong>
  }
}

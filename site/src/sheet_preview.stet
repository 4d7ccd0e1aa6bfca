// What a maker's sheet would do, with a table for each kind of thing.
import fields
import extra/data_table { Column }
import ../../src/importing { Preview }
import ../../src/planning { Draft, Problem }
import ./notice_card { NoticeCard }

pub view SheetPreview(preview: Preview, on.publish) {
  live plan = preview.plan
  live overruling = @plan.notices.filter(it => it.overrules is not none)
  live others = @plan.notices.filter(it => it.overrules is none)
  live doubtful = preview.lookalikes.count((_, numbers) => not numbers.is_empty())

  <section>
    <header>
      <hgroup><h2>"Preview"</h2><p role="status">{verdict(preview)}</p></hgroup>
      if @plan.problems.is_empty() and not @plan.notices.is_empty() {
        <button class="primary" on.click={await on.publish()}>
          "Publish {@plan.notices.size.with_noun("notice", "notices")}"
        </button>
      }
    </header>
    <dl class="stats">
      <Count label="Problems" count={@plan.problems.size}/>
      <Count label="Notices that overrule" count={@overruling.size}/>
      <Count label="Other notices" count={@others.size}/>
      <Count label="Parts to enter" count={@plan.entries.size}>
        if @doubtful > 0 {
          <dd class="warning">"{@doubtful.with_commas()} with a warning"</dd>
        }
      </Count>
      <Count label="Parts passed over" count={@plan.passed_over.size}/>
    </dl>
  </section>
  <Problems problems={@plan.problems}/>
  <Overruling preview={preview} drafts={@overruling}/>
  <OtherNotices preview={preview} drafts={@others}/>
  <Entries preview={preview}/>
  <PassedOver preview={preview}/>
}

fn verdict(preview: Preview) -> Str {
  if not preview.plan.problems.is_empty() { return "A sheet with a problem can't be published." }
  if preview.plan.notices.is_empty() { return "There's nothing to publish." }
  "Nothing has been saved yet."
}

view Count(label: Str, count: Int, children: view()) {
  <div><dt>{label}</dt><dd>{count.with_commas()}</dd>children()</div>
}

// What a table sorts and searches by. `at` is the position of what the row shows.
data Row { at: Int, line: Int, number: Text = "", text: Text }

Row is fields.Fields

fn part_row(preview: Preview, at: Int, line: Int, number: Text) -> Row {
  Row { at, line, number, text: preview.descriptions[number] }
}

fn part_columns(others: [(Text, Text)]) -> List<Column> {
  [
    data_table.column("line", "Line", width: 80),
    data_table.column("number", "Old part", cell_class: "wrap", also_shows: ["text"]),
  ]
    + others.map(
      ((field, label)) => data_table.column(field, label, cell_class: "wrap", has_data: false)
    )
}

// `other` draws the cells of every column but the line and the old part.
view Listing(title: Str, rows: List<Row>, columns: List<Column>, other: view(Int, Text)) {
  live table = data_table.table(rows, row => "{row.at}", columns)

  if rows.is_empty() { return }
  <section aria-label={title}>
    <h2>"{title} " <span class="badge">{rows.size.with_commas()}</span></h2>
    if rows.size > 10 {
      <data_table.Search table={@table} label="Search {title.lower_ascii()}"/>
    }
    <data_table.Table table={@table} label={title}>
      view cell(row, field) {
        match field {
          "line" => {
            <span class="narrow-only">"Line "</span>
            "{row.line}"
          }
          "number" => <div class="two-lines">
            <span class="part-number">{row.number}</span>" "<small>{row.text}</small>
          </div>
          else => other(row.at, field)
        }
      }
    </data_table.Table>
    if rows.size > 10 {
      <data_table.Footer table={@table} label="Pages of {title.lower_ascii()}"/>
    }
  </section>
}

pub view Problems(problems: List<Problem>) {
  live rows = List.filled_by(problems.size, at => Row {
    at,
    line: problems[at].lines[0],
    text: problems[at].message,
  })

  live columns = [
    data_table.column("line", "Line", width: 80),
    data_table.column("text", "Problem", cell_class: "wrap"),
  ]

  <Listing title="Problems" rows={@rows} columns={@columns}>
    view other(at, _) {
      lines = problems[at].lines
      <span class="danger">
        {problems[at].message}
        if lines.size > 1 { " It's on lines {lines.map(it => "{it}").join(", ")}." }
      </span>
    }
  </Listing>
}

fn draft_rows(preview: Preview, drafts: [Draft]) -> List<Row> {
  List.filled_by(drafts.size, at => part_row(preview, at, drafts[at].line, drafts[at].number))
}

view Overruling(preview: Preview, drafts: List<Draft>) {
  <Listing
    title="Notices that overrule another"
    rows={draft_rows(preview, drafts)}
    columns={part_columns([("proposed", "From the sheet"), ("in_force", "In force now")])}
  >
    view other(at, field) {
      draft = drafts[at]
      if field == "proposed" {
        <div class="stack">
          <Outcome preview={preview} draft={draft}/><span class="why">{draft.reason}</span>
        </div>
      } else if draft.overrules is some(id) {
        <NoticeCard notice={preview.overruled[id]}/>
      }
    }
  </Listing>
}

view OtherNotices(preview: Preview, drafts: List<Draft>) {
  <Listing
    title="Other notices"
    rows={draft_rows(preview, drafts)}
    columns={part_columns([("outcome", "Replaced by"), ("reason", "Reason")])}
  >
    view other(at, field) {
      if field == "outcome" {
        <Outcome preview={preview} draft={drafts[at]}/>
      } else {
        <span class="why">{drafts[at].reason}</span>
      }
    }
  </Listing>
}

view Outcome(preview: Preview, draft: Draft) {
  if draft.status is :replaced(replacements) {
    <div>
      for it in replacements {
        <div>
          <span class="pieces">
            "{it.quantity.with_commas()} × " <span class="part-number">{it.number}</span>
          </span>
          " "<small class="muted">{preview.descriptions[it.number]}</small>
        </div>
      }
    </div>
  } else {
    <strong class="danger">"Nothing. It's discontinued."</strong>
  }
}

// Those with a warning come first, so that none is left on a later page.
view Entries(preview: Preview) {
  live entries = preview.plan.entries.sorted_by(it => preview.lookalikes[it.number].is_empty())
  live rows = List.filled_by(
    @entries.size,
    at => part_row(preview, at, @entries[at].line, @entries[at].number),
  )

  <Listing
    title="Parts to enter"
    rows={@rows}
    columns={part_columns([("pack_size", "Pack size"), ("warning", "Warning")])}
  >
    view other(at, field) {
      similar = preview.lookalikes[@entries[at].number]
      if field == "pack_size" {
        "1"
      } else if not similar.is_empty() {
        <span class="warning">"Differs only in punctuation from {similar.join(", ")}."</span>
      }
    }
  </Listing>
}

view PassedOver(preview: Preview) {
  live passed = preview.plan.passed_over
  live rows =
    List.filled_by(@passed.size, at => part_row(preview, at, @passed[at].line, @passed[at].number))

  <Listing title="Parts passed over" rows={@rows} columns={part_columns([("why", "Why")])}>
    view other(at, _) { "Notice {@passed[at].notice_id} already says the same." }
  </Listing>
}

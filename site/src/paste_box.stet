// A field for rows that are pasted in or read from a file, with what's wrong with them.
import calls { CallError }
import icons { Icon }
import page { Files }
import uploads
import widgets/dialog
import ../../share/problems { Problem }

const max_file_bytes = 2_000_000
const max_problems_shown = 8

// The server's answer to more rows than fit in one request.
const status_too_large = 413

// `children` says how to lay the rows out.
pub view PasteBox(
  label: Str,
  example: Str,
  edit text: Text,
  problems: [Problem],
  children: view(),
) {
  action read(files: List<File>) {
    restart if running

    if files.size > 1 { fail calls.invalid("Read one file at a time.") }
    file = files.first() else return
    if Files.size(file) > max_file_bytes {
      fail calls.invalid("Nothing was added, since that file is over 2 MB. Split the sheet.")
    }

    contents = await Files.read_text(file) else fail calls.invalid(
      "That file can't be read. Save it as CSV UTF-8, or paste its cells in."
    )

    may_replace = @text.is_blank()
      or await dialog.confirm(
        "Replace the lines in the box with this file's?",
        accept: "Replace them",
        decline: "Keep them",
        is_destructive: true,
      )
    if may_replace { @text = contents }
  }

  <uploads.DropZone class="stack" on.files={read(value)}>
    <label>
      {label}
      <textarea
        class="pasted"
        placeholder={example}
        spellcheck="false"
        value={edit @text}
      ></textarea>
    </label>
    <div class="row">
      <small class="muted">children()</small>
      <uploads.FileButton
        class="small end"
        accept=".csv,.tsv,.txt"
        multiple={false}
        on.files={read(value)}
      >
        <Icon name={icons.file_up}/>"Read a CSV file"
      </uploads.FileButton>
    </div>
  </uploads.DropZone>
  if not problems.is_empty() {
    <ul class="problems">
      for problem in problems[..min(problems.size, max_problems_shown)] key problem.lines[0] {
        <li><strong>"Line {problem.lines[0]}: "</strong>{problem.message}</li>
      }
      if problems.size > max_problems_shown {
        <li>"And {problems.size - max_problems_shown} more."</li>
      }
    </ul>
  }
}

// The box for a buyer's lines.
pub view LinesBox(edit text: Text, problems: [Problem]) {
  <PasteBox
    label="Parts and quantities"
    example="BRG-204, 12\nSEAL-20, 3"
    text={edit @text}
    problems={problems}
  >
    "One part on each line, with its quantity in pieces. Or paste a whole sheet that has the headings Part and Quantity."
  </PasteBox>
}

// A row that was quietly dropped would be missing from the order, so none is saved until all read.
pub fn check_all_read(problems: [Problem]) {
  if problems.is_empty() { return }
  fail calls.invalid(
    "Nothing was saved. Correct or delete {problems.size.with_noun("line", "lines")} first."
  )
}

// If `error` is for too many rows at once, this says what to do. They'd have been `done`, as in
// "saved".
pub fn with_advice(error: CallError, done: Str) -> CallError {
  if error.status != status_too_large { return error }
  calls.invalid("Nothing was {done}, since this is too much at once. Split the sheet.")
}

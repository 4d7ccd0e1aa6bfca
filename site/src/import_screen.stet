// Where an editor previews a maker's sheet of replacements, and publishes it.
import calls { Seen }
import page { Window }
import router
import widgets/toasts
import ../../share/problems { Problem }
import ../../share/values { Reason, max_sheet_rows, stale_preview, too_many_rows }
import ../../src/account
import ../../src/importing { Preview }
import ../../src/planning { Sheet }
import ./layout { Field, Shell }
import ./paste_box { PasteBox, with_advice }
import ./pasting
import ./sheet_preview { Problems, SheetPreview }

view ImportScreen() at "/notices/import" in Shell {
  live me = await Server.account.me()

  <title>"Import notices"</title>
  <header>
    <hgroup>
      <h1>"Import notices"</h1>
      <p>"Notices can't be taken back, so you'll see what a sheet does before it's published."</p>
    </hgroup>
  </header>
  if @me.may_edit_catalog {
    <Importer/>
  } else {
    <p class="alert">"Only an editor can import notices."</p>
  }
}

type Finding = unreadable(List<Problem>) | previewed(Sheet, Preview)

// What was found in this text and reason. It's only shown while the form still has them.
data Checked { text: Text, reason: Text, finding: Finding }

const example = """
  Old part,Description,New part,Qty,Reason
  BRG-204,Open bearing,BRG-6204,1,Renumbered
  SW-3,Mercury switch,,0,Banned
  """

view Importer() {
  var text = ""
  var reason = ""
  var checked: Checked? = none
  var refusal = ""

  fn check() {
    (typed_text, typed_reason) = (copy @text, copy @reason)
    finding = await examine(typed_text, typed_reason)
    @checked = Checked { text: typed_text, reason: typed_reason, finding }
    Window.scroll_to("findings")
  }

  fn publish(sheet: Sheet, preview: Preview) {
    @refusal = ""

    // allow(unchecked-edit): A preview is only replaced when the editor asks, or is told.
    count = await Server.importing.publish(sheet, Seen.of(preview.fingerprint)) catch error {
      if error.code != stale_preview { fail with_advice(error, "saved") }
      @refusal = "{error.message} Read its new preview."
      return await check()
    }

    toasts.show("Published {count.with_noun("notice", "notices")}.", kind: :success)
    router.replace("/notices")
  }

  // allow(unchecked-edit): A sheet is checked against the catalog by its preview.
  <form
    key={1}
    on.submit={
      @refusal = ""
      await check()
    }
  >
    <PasteBox label="The maker's sheet" example={example} text={edit @text} problems={[]}>
      "It needs the headings Old part, New part and Qty, and may have Description and Reason. If nothing replaces a part, leave New part blank and put a Qty of 0."
    </PasteBox>
    <Field
      label="Reason for parts that have none"
      name="reason"
      value={edit @reason}
      autocomplete="off"
    />
    <footer>
      <button type="button" on.click={router.push("/notices")}>"Cancel"</button>
      <button disabled={@text.is_blank()}>"Preview"</button>
    </footer>
  </form>
  <div id="findings" class="stack">
    if not @refusal.is_empty() { <p class="alert warning" role="alert">{@refusal}</p> }
    if @checked is some(it) and it.text == @text and it.reason == @reason {
      match it.finding {
        :unreadable(problems) => {
          <p class="alert danger" role="status">
            "Correct the lines that can't be read, to see the rest of the preview."
          </p>
          <Problems problems={problems}/>
        }
        :previewed(sheet, preview) => <SheetPreview
          key={preview.fingerprint}
          preview={preview}
          on.publish={await publish(sheet, preview)}
        />
      }
    }
  </div>
}

fn examine(text: Str, typed_reason: Str) -> Finding {
  reason = Reason.of(typed_reason.trim())
  if reason is none and not typed_reason.is_blank() {
    fail calls.invalid("Tell buyers why, in up to 500 characters.", field: "reason")
  }

  pasted = pasting.read_notices(text)
  if pasted.items.size + pasted.problems.size > max_sheet_rows { fail calls.invalid(too_many_rows) }
  if not pasted.problems.is_empty() { return :unreadable(pasted.problems) }

  sheet = Sheet { rows: pasted.items, reason }
  preview = await Server.importing.preview(sheet) catch error { fail with_advice(error, "saved") }
  :previewed(sheet, preview)
}

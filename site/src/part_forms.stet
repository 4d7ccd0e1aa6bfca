// The dialogs in which editors enter parts.
import calls
import editing { Draft }
import widgets/dialog
import widgets/toasts
import ../../src/parts { OpenPart }
import ./layout { Field }
import ./paste_box { PasteBox, check_all_read, with_advice }
import ./pasting

// Many more wouldn't fit in one request, and with long descriptions these may not either.
const max_imported = 5_000

pub view NewPartDialog(on.close) {
  <dialog.Dialog aria-label="New part" on.close={on.close()}>
    <form
      on.submit={
        number = await Server.parts.add(form)
        toasts.show("{number} is in the catalog.", kind: :success)
        await on.close()
      }
    >
      <h2>"New part"</h2>
      <Field label="Part number" name="number" required autocomplete="off" autofocus/>
      <Field label="Description" name="description" required autocomplete="off"/>
      <Field label="Pieces in a pack" name="pack_size" inputmode="numeric" value="1" required/>
      <footer>
        <button type="button" on.click={on.close()}>"Cancel"</button>
        <button class="primary">"Add part"</button>
      </footer>
    </form>
  </dialog.Dialog>
}

pub view ImportPartsDialog(on.close) {
  var text = ""
  live pasted = pasting.read_parts(@text)

  <dialog.AlertDialog aria-label="Import parts" class="wide-dialog" on.close={on.close()}>
    <form
      on.submit={
        check_all_read(@pasted.problems)
        if @pasted.items.size > max_imported {
          fail calls.invalid("Import up to {max_imported.with_commas()} parts at a time.")
        }

        added = await Server.parts.add_many(@pasted.items) catch error {
          fail with_advice(error, "added")
        }

        toasts.show("Added {added.with_noun("new part", "new parts")}.", kind: :success)
        await on.close()
      }
    >
      <h2>"Import parts"</h2>
      <PasteBox
        label="Parts to add"
        example="BLT-M8-30, Hex bolt, 100"
        text={edit @text}
        problems={@pasted.problems}
      >
        "A number, a description and a pack size on each line. Or paste a sheet that has the headings Part, Description and Pack size."
      </PasteBox>
      <footer>
        <button type="button" on.click={on.close()}>"Cancel"</button>
        <button class="primary" disabled={@text.is_blank()}>
          "Import {@pasted.items.size.with_noun("part", "parts")}"
        </button>
      </footer>
    </form>
  </dialog.AlertDialog>
}

pub view EditPartDialog(part: OpenPart, on.close) {
  var draft = Draft.of(part.details)

  <dialog.Dialog aria-label="Edit part" on.close={on.close()}>
    <form
      edits={edit @draft}
      key={part.number}
      on.submit={
        await Server.parts.update(part.number, form)
        await on.close()
      }
    >
      <h2>"Edit {part.number}"</h2>
      <Field label="Description" value={edit @draft.description} required autofocus/>
      <Field label="Pieces in a pack" value={edit @draft.pack_size} inputmode="numeric" required/>
      <footer>
        <button type="button" on.click={on.close()}>"Cancel"</button>
        <button class="primary">"Save"</button>
      </footer>
    </form>
  </dialog.Dialog>
}

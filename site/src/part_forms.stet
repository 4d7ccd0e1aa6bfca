// The dialogs in which editors enter parts.
import widgets/dialog
import widgets/toasts
import ../../src/parts
import ./layout { Field }

pub view NewPartDialog(on.close) {
  <dialog.Dialog aria-label="New part" on.close={on.close()}>
    <form
      on.submit={
        number = await Server.parts.add(form)
        toasts.show("{number} is in the catalog.", kind: :success)
        await on.close()
      }
    >
      <h2>"New part"</h2>
      <Field label="Part number" name="number" required autocomplete="off" autofocus/>
      <Field label="Description" name="description" required autocomplete="off"/>
      <Field label="Pieces in a pack" name="pack_size" inputmode="numeric" value="1" required/>
      <footer>
        <button type="button" on.click={on.close()}>"Cancel"</button>
        <button class="primary">"Add part"</button>
      </footer>
    </form>
  </dialog.Dialog>
}

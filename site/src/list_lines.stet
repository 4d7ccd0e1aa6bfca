// A list's own lines, each with the steps that lead from it, and the forms that change them.
import calls
import editing { Draft }
import icons { Icon }
import widgets/dialog
import widgets/toasts
import ../../share/values { TypedLine }
import ../../src/explaining { ShownLine }
import ../../src/lists { OpenList }
import ../../src/state { Line }
import ./part_field { PartField }
import ./part_views { LinkedPieces, Pieces, StandingBadge }
import ./paste_box { LinesBox, check_all_read }
import ./pasting
import ./steps { Steps }

pub view ListLines(list: OpenList) {
  <AddLineForm list_id={list.id}/>
  if list.lines.is_empty() { <p class="empty">"This list has no lines yet."</p> }
  <ul class="lines" tabindex="-1">
    for i, line in list.lines {
      <LineRow list_id={list.id} line={line} shown={list.order?.lines[i]}>
        if list.order is some(order) { <Steps line={order.lines[i]} whys={order.whys}/> }
      </LineRow>
    }
  </ul>
}

// `shown` is none if the list has too many steps to show.
view LineRow(list_id: Text, line: Line, shown: read ShownLine?, children: view()) {
  live decision = calls.deciding_on(line)
  var is_editing = false

  <li class="line" tabindex="-1">
    if @is_editing {
      <LineEditor list_id={list_id} line={line} on.close={@is_editing = false}/>
    } else {
      <div class="heading">
        <div class="asked">
          if shown is some(it) {
            <LinkedPieces amount={it.asked}/>" "
            <StandingBadge standing={it.asked.standing}/>" "
            <span class="muted">{it.description}</span>
          } else {
            <Pieces count={line.quantity} number={line.number}/>
          }
        </div>
        <button
          class="ghost icon small screen-only"
          aria-label="Change {line.number}"
          on.click={@is_editing = true}
        >
          <Icon name={icons.pencil}/>
        </button>
        <button
          class="ghost icon small screen-only"
          aria-label="Remove {line.number}"
          on.click={
            question = "Remove {line.quantity.with_commas()} × {line.number}?"
            if await dialog.confirm(question, accept: "Remove", is_destructive: true) {
              await Server.lists.remove_line(list_id, @decision.seen)
            }
          }
        >
          <Icon name={icons.trash}/>
        </button>
      </div>
    }
    if shown?.is_too_large == true {
      <p class="danger">
        "Left out of the order. It comes to more than a billion pieces of one part."
      </p>
    }
    children()
  </li>
}

view LineEditor(list_id: Text, line: Line, on.close) {
  var draft = Draft.of(TypedLine { number: line.number, quantity: line.quantity })

  <form
    class="line-form"
    edits={edit @draft}
    key={line.id}
    on.submit={
      await Server.lists.change_line(list_id, line.id, form)
      await on.close()
    }
  >
    <div class="quantity">
      <input
        aria-label="Quantity"
        inputmode="numeric"
        value={edit @draft.quantity}
        required
        autofocus
      />
    </div>
    <div class="grow"><input aria-label="Part number" value={edit @draft.number} required/></div>
    <button class="primary">"Save"</button>
    <button type="button" on.click={on.close()}>"Cancel"</button>
  </form>
}

view AddLineForm(list_id: Text) {
  var is_pasting = false

  fn add(line: TypedLine) {
    await Server.lists.add_lines(list_id, [copy line])
    toasts.show("Added at the end of the list.", kind: :success)
  }

  <form
    class="line-form screen-only"
    key={list_id}
    on.submit={
      await add(form)
      form.reset()
    }
  >
    <div class="quantity">
      <input name="quantity" aria-label="Quantity to add" inputmode="numeric" value="1" required/>
    </div>
    <div class="grow"><PartField label="Part to add" name="number"/></div>
    <button><Icon name={icons.plus}/>"Add"</button>
    <button type="button" class="ghost" on.click={@is_pasting = true}>
      <Icon name={icons.clipboard_paste}/>"Paste more"
    </button>
  </form>
  if @is_pasting {
    <PasteDialog list_id={list_id} on.close={@is_pasting = false}/>
  }
}

view PasteDialog(list_id: Text, on.close) {
  var text = ""
  live pasted = pasting.read_lines(@text)

  <dialog.AlertDialog aria-label="Paste more lines" class="wide-dialog" on.close={on.close()}>
    <form
      on.submit={
        check_all_read(@pasted.problems)
        await Server.lists.add_lines(list_id, @pasted.items)
        await on.close()
      }
    >
      <h2>"Paste more lines"</h2>
      <LinesBox text={edit @text} problems={@pasted.problems}/>
      <footer>
        <button type="button" on.click={on.close()}>"Cancel"</button>
        <button class="primary" disabled={@text.is_blank()}>
          "Add {@pasted.items.size.with_noun("line", "lines")}"
        </button>
      </footer>
    </form>
  </dialog.AlertDialog>
}

// Where a buyer pastes in an old list.
import router
import ../../share/values { ListName, TypedLine }
import ../../src/lists
import ./layout { Field, Shell }
import ./paste_box { LinesBox, check_all_read }
import ./pasting

const max_lines_previewed = 12

view NewListScreen() at "/lists/new" in Shell {
  var text = ""
  live pasted = pasting.read_lines(@text)

  fn save(name: ListName) {
    check_all_read(@pasted.problems)
    id = await Server.lists.create(name, @pasted.items)
    router.replace(if @pasted.items.is_empty() { "/lists/{id}?show=lines" } else { "/lists/{id}" })
  }

  <title>"New list"</title>
  <header>
    <hgroup>
      <h1>"New list"</h1><p>"Use the old numbers, just as you have them. Only you can see it."</p>
    </hgroup>
  </header>
  <div class="columns">
    <section>
      // allow(unchecked-edit): This makes a new list, so it replaces nothing.
      <form key={1} on.submit={await save(form)}>
        <Field
          label="Name"
          name="name"
          placeholder="Pump house overhaul"
          required
          autocomplete="off"
          autofocus
        />
        <LinesBox text={edit @text} problems={@pasted.problems}/>
        <footer>
          <button type="button" on.click={router.push("/")}>"Cancel"</button>
          <button class="primary">"Save and find current parts"</button>
        </footer>
      </form>
    </section>
    <section><Preview lines={@pasted.items}/></section>
  </div>
}

view Preview(lines: [TypedLine]) {
  <h2>"{lines.size.with_noun("line", "lines")} read"</h2>
  if lines.is_empty() {
    <p class="muted">"You can also start with none, and add parts one at a time."</p>
  }
  <ul class="list preview">
    for i, line in lines[..min(lines.size, max_lines_previewed)] key i {
      <li><div class="part-number">{line.number}</div>" × {line.quantity.with_commas()}"</li>
    }
  </ul>
  if lines.size > max_lines_previewed {
    <p class="muted">"And {(lines.size - max_lines_previewed).with_commas()} more."</p>
  }
}

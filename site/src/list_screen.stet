// One saved list, and the order that it comes to today.
import calls
import editing { Draft }
import icons { Icon }
import router
import widgets/dialog
import widgets/menus
import widgets/tabs
import ../../src/explaining { ShownOrder }
import ../../src/lists { OpenList }
import ./layout { Field, Shell }
import ./list_deleting { confirm_deleting }
import ./list_lines { ListLines }
import ./list_news { ListNews }
import ./order_file
import ./order_table { Gaps, OrderTable, TooManySteps }

table ListTab | label: Str {
  order       | "What to order"
  lines       | "Your list, step by step"
}

view ListScreen(id: Text, edit show: ListTab = :order) at "/lists/{id}" in Shell {
  live list = await Server.lists.open(id)

  <title>{@list.name}</title>
  <header>
    <h1 class="list-name">{@list.name}</h1>
    <div class="row screen-only">
      <ListMenu list={@list}/>
      <button class="ghost" on.click={Window.print()}><Icon name={icons.printer}/>"Print"</button>
      if @list.order is some(order) {
        <button class="primary" on.click={order_file.download(@list.name, order)}>
          <Icon name={icons.download}/>"Download order"
        </button>
      }
    </div>
  </header>
  <ListNews list={@list}/>
  if @list.order is none {
    <TooManySteps/>
    <ListLines list={@list}/>
  }

  order = @list.order else return

  <Figures order={order}/>
  <tabs.Tabs
    id="list"
    class="screen-only"
    aria-label="Views"
    items={ListTab.all}
    selected={@show}
    on.select={@show = value}
  >
    view label(tab) { {tab.label} }
  </tabs.Tabs>
  <tabs.Panel id="list" class="stack">
    match @show {
      :order => {
        <Gaps order={order} on.correct={await Server.lists.correct(id, value.0, value.1)}/>
        <OrderTable rows={order.rows}/>
      }
      :lines => <ListLines list={@list}/>
    }
  </tabs.Panel>
}

view Figures(order: ShownOrder) {
  live replaced_count = order.lines.count(line => line.asked.standing is :replaced)

  <dl class="stats">
    <div>
      <dt>"Lines on your list"</dt>
      <dd>{order.lines.size.with_commas()}</dd>
      <dd>"{@replaced_count.with_commas()} replaced"</dd>
    </div>
    <div><dt>"Current parts"</dt><dd>{order.rows.size.with_commas()}</dd></div>
    <div><dt>"Packs to order"</dt><dd>{order.rows.sum(row => row.packs).with_commas()}</dd></div>
    <div><dt>"Surplus pieces"</dt><dd>{order.rows.sum(row => row.surplus).with_commas()}</dd></div>
  </dl>
}

view ListMenu(list: OpenList) {
  live decision = calls.deciding_on(list.revision)
  var is_renaming = false

  action delete() {
    skip if running

    if await confirm_deleting(list.name) {
      await Server.lists.delete(list.id, @decision.seen)
      router.replace("/")
    }
  }

  <menus.Menu class="ghost icon" aria-label="More">
    view label() { <Icon name={icons.ellipsis}/> }
    <menus.MenuItem on.click={@is_renaming = true}>"Rename"</menus.MenuItem>
    <menus.MenuItem on.click={delete()}>"Delete"</menus.MenuItem>
  </menus.Menu>
  if @is_renaming {
    <RenameDialog list={list} on.close={@is_renaming = false}/>
  }
}

view RenameDialog(list: OpenList, on.close) {
  var draft = Draft.of(list.name)

  <dialog.Dialog aria-label="Rename list" on.close={on.close()}>
    <form
      edits={edit @draft}
      key={list.id}
      on.submit={
        await Server.lists.rename(list.id, form)
        await on.close()
      }
    >
      <h2>"Rename this list"</h2>
      <Field label="Name" value={edit @draft} required autofocus/>
      <footer>
        <button type="button" on.click={on.close()}>"Cancel"</button>
        <button class="primary">"Save"</button>
      </footer>
    </form>
  </dialog.Dialog>
}

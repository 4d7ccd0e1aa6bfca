// The first screen: a buyer's own lists.
import calls
import icons { Icon }
import locale
import router
import extra/data_table
import ../../src/lists
import ../../src/summarizing { ListSummary }
import ./layout { Shell }
import ./list_deleting { confirm_deleting }
import ./list_news { news_text }

view ListsScreen() at "/" in Shell {
  live mine = await Server.lists.mine()

  <title>"My lists"</title>
  <header>
    <hgroup>
      <h1>"My lists"</h1>
      <p>"Each keeps its old numbers, and follows the catalog as that changes."</p>
    </hgroup>
    <a class="button primary" href="/lists/new"><Icon name={icons.plus}/>"New list"</a>
  </header>
  if @mine.is_empty() {
    <div class="empty">
      <Icon name={icons.clipboard_list}/>
      <h2>"Bring an old parts list"</h2>
      <p>"Paste it from a spreadsheet or an email, and see what to order today."</p>
      <a class="button" href="/lists/new">"Paste your first list"</a>
    </div>
  } else {
    <ListsTable mine={@mine}/>
  }
  <section>
    <h2>"Just one part?"</h2>
    <form class="field-and-buttons short-form" role="search" on.submit={look_up(form)}>
      <div class="part-field">
        <input
          name="search"
          aria-label="Part to look up"
          placeholder="An old number, or a description"
          required
        />
      </div>
      <button><Icon name={icons.search}/>"Look it up"</button>
    </form>
  </section>
}

fn look_up(search: Text) { router.push("/parts?search={search}") }

view ListsTable(mine: List<ListSummary>) {
  live columns = [
    data_table.column("name", "List", cell_class: "wrap"),
    data_table.column("attention", "Status", has_data: false),
    data_table.column("line_count", "Lines"),
    data_table.column("part_count", "Parts to order"),
    data_table.column("changed_at", "Changed"),
    data_table.actions_column("Delete"),
  ]
  live table = data_table.table(mine, list => list.id, @columns, default_sort: "-changed_at")

  // A search has to stay in reach when deleting leaves only a few lists.
  live is_long = mine.size > 10 or @table.shown_query.is_filtered()

  if @is_long { <data_table.Toolbar table={@table}/> }
  <data_table.Table table={@table} label="My lists">
    view cell(list, field) {
      match field {
        "name" => <a class="row-link" href="/lists/{list.id}"><strong>{list.name}</strong></a>
        "attention" => <ListBadges list={list}/>
        "changed_at" => "{locale.moment_date(list.changed_at)}"
        "actions" => <DeleteButton list={list}/>
        else => "{@table.cell_text(list, field)}"
      }
    }
  </data_table.Table>
  if @is_long { <data_table.Footer table={@table}/> }
}

view DeleteButton(list: ListSummary) {
  live decision = calls.deciding_on(list.revision)

  <button
    class="ghost icon small"
    aria-label="Delete {list.name}"
    on.click={
      if await confirm_deleting(list.name) { await Server.lists.delete(list.id, @decision.seen) }
    }
  >
    <Icon name={icons.trash}/>
  </button>
}

view ListBadges(list: ListSummary) {
  <span class="badges">
    if list.tally is :too_many_steps {
      <span class="badge warning">"Too many steps"</span>
    } else if list.tally is :skipped {
      <span class="badge">
        "Open it to see its {if list.notice_count is none { "order and news" } else { "order" }}"
      </span>
    } else if list.left_out_count is some(count) and count > 0 {
      <span class="badge warning">"{count} left out"</span>
    } else if list.line_count > 0 {
      <span class="badge success">"Ready to order"</span>
    } else {
      <span class="badge">"Empty"</span>
    }
    if (list.notice_count, list.change_count) is (some(notices), some(changes))
        and notices + changes > 0 {
      <span class="badge primary">{news_text(notices, changes)}</span>
    }
  </span>
}

// Every part, current or not, a page at a time.
import icons { Icon }
import extra/data_table { Query }
import ../../src/account
import ../../src/parts
import ./layout { Shell }
import ./part_forms { NewPartDialog }

view CatalogScreen(
  edit search: Text = "",
  edit filter: Text = "",
  edit sort: Text = "",
  edit page: Int = 1,
  edit page_size: Int = 25,
) at "/" in Shell {
  live me = await Server.account.me()
  live found = await Server.parts.browse(Query {
    search: @search,
    filter: @filter,
    sort: @sort,
    page: @page,
    page_size: @page_size,
  })

  live query = Query {
    search: @search,
    filter: @filter,
    sort: @sort,
    page: @page,
    page_size: @page_size,
  }

  live columns = [
    data_table.column("number", "Part"),
    data_table.column("description", "Description", cell_class: "wrap"),
    data_table.column("pack_size", "Pack size"),
  ]
  live table = data_table.table(
    @found.rows,
    part => part.number,
    @columns,
    @query,
    default_sort: "number",
    server_total: @found.total,
    is_loading: @found.query != @query,
    on.query: (@search, @filter, @sort, @page, @page_size) = value.parts(),
  )
  var is_adding = false

  <title>"Catalog"</title>
  <header>
    <hgroup><h1>"Catalog"</h1><p>"Look up any part number, however old."</p></hgroup>
    if @me.may_edit_catalog {
      <button class="primary" on.click={@is_adding = true}>
        <Icon name={icons.plus}/>"New part"
      </button>
    }
  </header>
  <data_table.DataTable
    table={@table}
    label="Parts"
    empty="The editors haven't entered any parts yet."
  >
    view cell(part, field) {
      match field {
        "number" => <span class="part-number">{part.number}</span>
        else => "{@table.cell_text(part, field)}"
      }
    }
  </data_table.DataTable>
  if @is_adding { <NewPartDialog on.close={@is_adding = false}/> }
}

// Every part, current or not, a page at a time.
import icons { Icon }
import extra/data_table { Query }
import widgets/dialog
import ../../src/account
import ../../src/parts
import ../../src/sample
import ../../src/shown { Standing }
import ./layout { Shell }
import ./part_forms { ImportPartsDialog, NewPartDialog }
import ./part_views { PartLink, StandingBadge }

view CatalogScreen(
  edit search: Text = "",
  edit filter: Text = "",
  edit sort: Text = "",
  edit page: Int = 1,
  edit page_size: Int = 25,
) at "/parts" in Shell {
  live me = await Server.account.me()
  live found = await Server.parts.browse(Query {
    search: @search,
    filter: @filter,
    sort: @sort,
    page: @page,
    page_size: @page_size,
  })

  live query = Query {
    search: @search,
    filter: @filter,
    sort: @sort,
    page: @page,
    page_size: @page_size,
  }

  live standings = [Standing.current, :replaced, :discontinued].map(it => data_table.FilterOption {
    value: it.name,
    label: it.label,
  })

  live columns = [
    data_table.column("number", "Part"),
    data_table.column("description", "Description", cell_class: "wrap"),
    data_table.column("pack_size", "Pack size"),
    data_table.column("standing", "Status", options: @standings),
    data_table.column("replaced_by", "Replaced by", sortable: false, cell_class: "wrap"),
  ]
  live table = data_table.table(
    @found.rows,
    part => part.number,
    @columns,
    @query,
    default_sort: "number",
    server_total: @found.total,
    is_loading: @found.query != @query,
    on.query: (@search, @filter, @sort, @page, @page_size) = value.parts(),
  )

  <title>"Catalog"</title>
  <header>
    <hgroup><h1>"Catalog"</h1><p>"Look up any part number, however old."</p></hgroup>
    if @me.may_edit_catalog { <EditorButtons/> }
  </header>
  if @me.role is :admin and @found.total == 0 and not @found.query.is_filtered() { <SampleOffer/> }
  <data_table.DataTable
    table={@table}
    label="Parts"
    empty="The editors haven't entered any parts yet."
  >
    view cell(part, field) {
      match field {
        "number" => <PartLink number={part.number}/>
        "standing" => <StandingBadge standing={part.standing}/>
        "replaced_by" => <span class="part-links">
          for number in part.replaced_by { <PartLink number={number}/> }
        </span>
        else => "{@table.cell_text(part, field)}"
      }
    }
  </data_table.DataTable>
}

view EditorButtons() {
  var is_adding = false
  var is_importing = false

  <div class="row">
    <button class="ghost" on.click={@is_importing = true}>
      <Icon name={icons.file_up}/>"Import"
    </button>
    <button class="primary" on.click={@is_adding = true}>
      <Icon name={icons.plus}/>"New part"
    </button>
  </div>
  if @is_adding { <NewPartDialog on.close={@is_adding = false}/> }
  if @is_importing { <ImportPartsDialog on.close={@is_importing = false}/> }
}

view SampleOffer() {
  <div class="card row">
    <p>"Just trying it out? There's a sample with 18 parts and 9 notices."</p>
    <button
      class="end"
      on.click={
        detail = "Notices are never deleted, so don't load it into a catalog that you mean to keep."
        if await dialog.confirm("Load the sample?", detail: detail, accept: "Load it") {
          await Server.sample.load()
        }
      }
    >
      "Load a sample catalog"
    </button>
  </div>
}

// Every notice, newest first.
import icons { Icon }
import router
import extra/data_table/pagination
import widgets/dialog
import ../../share/values { TypedNumber }
import ../../src/account
import ../../src/notices
import ../../src/parts
import ./layout { Shell }
import ./notice_card { NoticeCard }
import ./part_address { notice_address }
import ./part_field { PartField }

view NoticesScreen(edit page: Int = 1) at "/notices" in Shell {
  live me = await Server.account.me()
  live found = await Server.notices.newest(@page)
  var is_choosing = false

  <title>"Notices"</title>
  <header>
    <hgroup><h1>"Notices"</h1><p>"What the editors have published, newest first."</p></hgroup>
    if @me.may_edit_catalog {
      <div class="row">
        <a class="button ghost" href="/notices/import">
          <Icon name={icons.file_up}/>"Import notices"
        </a>
        <button class="primary" on.click={@is_choosing = true}>
          <Icon name={icons.plus}/>"New notice"
        </button>
      </div>
    }
  </header>
  if @found.notices.is_empty() { <p class="empty">"No notices have been published yet."</p> }
  <div class="stack">
    for notice in @found.notices { <NoticeCard notice={notice}/> }
  </div>
  if @found.page_count > 1 {
    <pagination.Pagination
      page={@found.page}
      page_count={@found.page_count}
      on.change={@page = value}
    />
  }
  if @is_choosing { <ChoosePartDialog on.close={@is_choosing = false}/> }
}

view ChoosePartDialog(on.close) {
  // Looking the part up first shows a mistyped number in this form, and not on an error page.
  fn go_on(number: TypedNumber) {
    part = await Server.parts.open(number)
    router.push(notice_address(part.number))
  }

  <dialog.Dialog aria-label="New notice" on.close={on.close()}>
    <form on.submit={await go_on(form)}>
      <h2>"Which part is the notice for?"</h2>
      <div class="field-and-buttons">
        <PartField label="Old part" name="number"/>
        <button class="primary">"Continue"</button>
        <button type="button" on.click={on.close()}>"Cancel"</button>
      </div>
    </form>
  </dialog.Dialog>
}

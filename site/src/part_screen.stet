// One part: what has become of it, and what it replaces.
import calls
import icons { Icon }
import router
import widgets/dialog
import ../../src/account
import ../../src/parts { OpenPart }
import ./layout { Shell }
import ./notice_card { NoticeCard }
import ./part_address { from_segment, notice_address }
import ./part_forms { EditPartDialog }
import ./part_lookup { PartLookup }
import ./part_views { PartLink, StandingBadge, details_text }

view PartScreen(segment: Text) at "/parts/{segment}" in Shell {
  live me = await Server.account.me()
  live part = await Server.parts.open(from_segment(segment))

  <title>{@part.number}</title>
  <header>
    <hgroup>
      <h1 class="row">
        <span class="part-number">{@part.number}</span>
        <StandingBadge standing={@part.standing}/>
      </h1>
      <p>{details_text(@part.details)}</p>
    </hgroup>
    if @me.may_edit_catalog { <EditorButtons part={@part}/> }
  </header>
  <PartLookup number={@part.number}/>
  <div class="columns">
    <section class="wide">
      <h2>"Notices"</h2>
      for notice in @part.notices { <NoticeCard notice={notice}/> }
      if @part.notices.is_empty() {
        <p class="muted">"None has been published for this part."</p>
      }
    </section>
    <section>
      <h2>"It replaces"</h2>
      if @part.replaces.is_empty() {
        <p class="muted">"No older part leads to this one."</p>
      } else {
        <ul class="list replaces">
          for notice in @part.replaces {
            <li>
              <div><PartLink number={notice.number}/>" "<small>{notice.description}</small></div>
            </li>
          }
        </ul>
      }
    </section>
  </div>
}

view EditorButtons(part: OpenPart) {
  live decision = calls.deciding_on(part.details)
  var is_editing = false

  action delete() {
    skip if running

    is_sure = await dialog.confirm(
      "Delete {part.number}?",
      detail: "Any list that has it will say that it isn't in the catalog. If the part is just no longer made, publish a notice instead.",
      accept: "Delete part",
      is_destructive: true,
    )
    if not is_sure { return }
    await Server.parts.delete(part.number, @decision.seen)
    router.replace("/parts")
  }

  <div class="row">
    if part.can_be_deleted {
      <button class="ghost" on.click={delete()}><Icon name={icons.trash}/>"Delete"</button>
    }
    <button class="ghost" on.click={@is_editing = true}><Icon name={icons.pencil}/>"Edit"</button>
    <a class="button primary" href={notice_address(part.number)}>
      <Icon name={icons.megaphone}/>"Write a notice"
    </a>
  </div>
  if @is_editing {
    <EditPartDialog part={part} on.close={@is_editing = false}/>
  }
}

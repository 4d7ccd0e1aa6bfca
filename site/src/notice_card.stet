// One published notice, or one change to a part.
import locale
import ../../src/shown { ShownChange, ShownNotice }
import ../../src/state { Details }
import ./part_views { PartLink, PartNumber, PiecesTogether, details_text }

pub view NoticeCard(notice: ShownNotice) {
  <article class="notice {notice.standing.name}" class.lapsed={not notice.is_in_force}>
    <h3>
      <PartLink number={notice.number}/>
      match notice.standing {
        :replaced => {
          " is replaced by "
          <PiecesTogether amounts={notice.replacements}/>
        }
        :discontinued => " is discontinued, and nothing replaces it"
        else => " is current again"
      }
    </h3>
    <p class="description">{notice.description}</p>
    <p class="reason">{notice.reason}</p>
    <footer>
      <small>"Notice {notice.id} · {locale.moment_date(notice.at)} · {notice.editor}"</small>
      if not notice.is_in_force { <span class="badge">"No longer in force"</span> }
    </footer>
  </article>
}

pub view ChangeCard(change: ShownChange) {
  <article class="notice change">
    <h3>
      <PartNumber number={change.number} is_linked={change.is_in_catalog}/>
      " {what_happened(change)}"
    </h3>
    <dl>
      <dt>"Was"</dt><dd>{side_text(change.was)}</dd>
      <dt>"Became"</dt><dd>{side_text(change.became)}</dd>
    </dl>
    <footer><small>"{locale.moment_date(change.at)} · {change.editor}"</small></footer>
  </article>
}

fn what_happened(change: ShownChange) -> Text {
  was = change.was else return "was entered again"
  became = change.became else return "was deleted"
  if was.description == became.description { return "has a new pack size" }
  if was.pack_size == became.pack_size { return "has a new description" }
  "has a new description and pack size"
}

fn side_text(details: Details?) -> Text { details.map(details_text) else "Not in the catalog" }

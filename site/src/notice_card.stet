// One published notice.
import locale
import ../../src/shown { ShownNotice }
import ./part_views { PartLink, PiecesTogether }

pub view NoticeCard(notice: ShownNotice) {
  <article class="notice {notice.standing.name}" class.lapsed={not notice.is_in_force}>
    <h3>
      <PartLink number={notice.number}/>
      match notice.standing {
        :replaced => {
          " is replaced by "
          <PiecesTogether amounts={notice.replacements}/>
        }
        :discontinued => " is discontinued, and nothing replaces it"
        else => " is current again"
      }
    </h3>
    <p class="description">{notice.description}</p>
    <p class="reason">{notice.reason}</p>
    <footer>
      <small>"Notice {notice.id} · {locale.moment_date(notice.at)} · {notice.editor}"</small>
      if not notice.is_in_force { <span class="badge">"No longer in force"</span> }
    </footer>
  </article>
}

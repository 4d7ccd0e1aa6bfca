// Tells a buyer which notices and changes have affected their list since they last looked.
import icons { Icon }
import ../../src/lists { OpenList }
import ../../src/news { Cards }
import ../../src/shown { ShownChange, ShownNotice }
import ./notice_card { ChangeCard, NoticeCard }

const folded_size = 3

type Item = notice(ShownNotice) | change(ShownChange)

table Item.at(self) -> Moment {
  :notice(it) => it.at
  :change(it) => it.at
}

pub view ListNews(list: OpenList) {
  var is_unfolded = false
  live items = (
    list.changes.map(it => Item.change(it)) + list.notices.map(it => Item.notice(it))
  ).sorted_by(it => -it.at().ms())
  live on_show = @items[..if @is_unfolded { @items.size } else { min(@items.size, folded_size) }]

  // News that's folded away hasn't been shown, so it stays unread.
  live cards = Cards {
    notices: @on_show.filter_map(item => if item is :notice(it) { it.id } else { none }),
    changes: @on_show.filter_map(item => if item is :change(it) { it.id } else { none }),
  }

  if @items.is_empty() { return }
  <div class="news stack screen-only">
    <div class="row">
      <h2>
        <Icon name={icons.megaphone}/>
        {news_text(list.notices.size, list.changes.size)}
        if @items.size == 1 { " affects this list" } else { " affect this list" }
      </h2>
      <button class="small outlined end" on.click={await Server.lists.mark_read(list.id, @cards)}>
        "Mark as read"
      </button>
    </div>
    for i, item in @on_show key i {
      match item {
        :notice(it) => <NoticeCard notice={it}/>
        :change(it) => <ChangeCard change={it}/>
      }
    }
    if @items.size > folded_size {
      <div class="row">
        <button
          class="small outlined"
          aria-expanded={@is_unfolded}
          on.click={@is_unfolded = not @is_unfolded}
        >
          if @is_unfolded { "Show fewer" } else { "Show all {@items.size.with_commas()}" }
        </button>
      </div>
    }
    if list.order is not none {
      <small class="muted">"The order below already takes this into account."</small>
    }
  </div>
}

pub fn news_text(notice_count: Int, change_count: Int) -> Text {
  if change_count == 0 { return notice_count.with_noun("new notice", "new notices") }
  if notice_count == 0 { return change_count.with_noun("new change", "new changes") }
  "{(notice_count + change_count).with_commas()} new notices and changes"
}

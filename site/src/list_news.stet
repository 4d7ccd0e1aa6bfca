// Tells a buyer which notices have changed their order since they last looked.
import icons { Icon }
import ../../src/lists { OpenList }
import ./notice_card { NoticeCard }

pub view ListNews(list: OpenList) {
  newest = list.news.first() else return

  <div class="news stack screen-only">
    <div class="row">
      <h2>
        <Icon name={icons.megaphone}/>
        "{list.news.size.with_noun("new notice affects", "new notices affect")} this list"
      </h2>
      <button
        class="small outlined end"
        on.click={await Server.lists.mark_read(list.id, newest.id)}
      >
        "Mark as read"
      </button>
    </div>
    for notice in list.news { <NoticeCard notice={notice}/> }
    <small class="muted">"The order below already takes this into account."</small>
  </div>
}

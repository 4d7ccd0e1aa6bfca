// The page. Each screen is a view with an address. Its file has to be imported here.
import calls { CallError }
import site
import ./layout { Layout, Plain }
import ./account_screen
import ./catalog_screen
import ./import_screen
import ./list_screen
import ./lists_screen
import ./new_list_screen
import ./notices_screen
import ./part_screen
import ./people_screen
import ./publish_screen
import ./reset_screens
import ./welcome { Welcome }

// The page's settings, which an ordinary app leaves as they are.
const config = site.Config {}

// This takes a screen's place if there's no such address, or if a query that the screen awaits is
// refused.
view ErrorPage(error: CallError) at else in Layout {
  // If a session has just ended, the layout is already offering a sign-in.
  if error.kind is :signed_out and not Server.session_ended {
    <Welcome/>
  } else {
    <Plain>
      <h1>{error.message}</h1>
      <a href="/">"Go to my lists"</a>
    </Plain>
  }
}

import test_tabs
import server/scenarios { TestClient }
import ./account { signed_in }
import ./main { play }
import ./parts { column }
import ./people { invited }

with scenarios

// Loads the sample, and returns the admin.
pub fn with_sample() -> TestClient {
  admin = signed_in("admin")
  admin.send(Server.sample.load())
  admin
}

test "only an admin loads the sample, and only into an empty catalog" with test_tabs {
  play(() => {
    (admin, (ed, _)) = (signed_in("admin"), invited("ed", :editor))
    expect not ed.open_tab("/parts").is_visible("Load a sample catalog")
    expect ed.send(Server.sample.load()) fails e and e.kind is :forbidden

    tab = admin.open_tab("/parts")
    tab.click("Load a sample catalog")
    tab.click("Load it")
    expect column(tab, 1).size == 18 and not tab.is_visible("Load a sample catalog")
    expect admin.send(Server.sample.load()) fails e and e.message.contains("empty catalog")
  })
}

import test_tabs { BrowserTab, css }
import server/scenarios { TestClient, anonymous }
import ./account { joined, signed_in }
import ./main { play }
import ./people { invited }

with scenarios

pub fn add_part(editor: TestClient, number: Str, pack_size: Int = 1, description: Str = "A part") {
  _ = editor.send(Server.parts.add(NewPart { number, description, pack_size }))
}

// The texts of one of a table's columns, which count from 1.
pub fn column(tab: BrowserTab, position: Int) -> List<Text> {
  tab.texts(css("tbody td:nth-child({position})"))
}

test "an editor enters a part, but not twice, or with an empty pack" with test_tabs {
  play(() => {
    tab = invited("ed", :editor).0.open_tab("/")
    expect tab.is_visible("The editors haven't entered any parts yet.")
    for attempt in 1..=2 {
      tab.click("New part")
      tab.type("Part number", if attempt == 1 { " blt-m8 " } else { "BLT-M8" })
      tab.type("Description", "Hex bolt")
      tab.type("Pieces in a pack", "0")
      tab.click("Add part")
      expect tab.is_visible("Enter a whole number from 1 to 100,000.")
      tab.type("Pieces in a pack", "50")
      tab.click("Add part")
    }

    expect tab.is_visible("BLT-M8 is already in the catalog.")
    tab.click("Cancel")
    expect tab.texts(css("tbody td")) == ["BLT-M8", "Hex bolt", "50"]
  })
}

test "a buyer searches and sorts the catalog" with test_tabs {
  play(() => {
    admin = signed_in("admin")
    add_part(admin, "B-2", 100, "Steel bolt")
    add_part(admin, "A-1", 20, "Steel nut")
    add_part(admin, "C-3", 5, "brass nut")
    tab = joined("bo").open_tab("/")
    expect column(tab, 1) == ["A-1", "B-2", "C-3"]
    tab.click("Description")
    expect column(tab, 1) == ["C-3", "B-2", "A-1"]
    tab.click("Pack size")
    expect column(tab, 1) == ["C-3", "A-1", "B-2"]
    tab.visit("/?search=NUT+a-")
    expect column(tab, 1) == ["A-1"]
  })
}

test "a buyer can't enter a part, and a visitor can't read the catalog" with test_tabs {
  play(() => {
    bo = joined("bo")
    expect not bo.open_tab("/").is_visible("New part")
    expect add_part(bo, "A") fails e and e.message == "Only an editor can change the catalog."
    expect anonymous().send(Server.parts.browse(Query {})) fails e and e.kind is :signed_out
  })
}

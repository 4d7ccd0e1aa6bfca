import test_tabs { BrowserTab, css }
import server/scenarios
import ../share/values { NewPart }
import ./account { joined, signed_in }
import ./lists { with_wide_kit }
import ./main { play }
import ./notices { replacing }
import ./parts { add_part }
import ./sample { with_sample }

with scenarios

// Each row of the order, as its part's number and then the figures that are shown for it.
pub fn order_rows(tab: BrowserTab) -> List<Text> {
  numbers = tab.texts(css(".order tbody .part-number"))
  figures = tab.texts(css(".order tbody td:nth-last-child(-n + 4)"))
  List.filled_by(numbers.size, i => "{numbers[i]}: {figures[4 * i..4 * i + 4].join(" ")}")
}

test "a buyer looks up an old kit, and sees the packs and each step" with test_tabs {
  play(() => {
    _ = with_sample()
    tab = joined("bo").open_tab("/parts/KIT-P200")
    tab.type("Pieces needed", "7")
    expect tab.texts(css(".order th"))
      == ["Current part", "Needed", "Pack size", "Packs to order", "Surplus"]
    expect order_rows(tab) == [
      "BLT-M8-30-ZN: 56 50 2 44",
      "BRG-6204-2RS: 14 10 2 6",
      "ORG-20-FKM: 28 25 2 22",
      "SEAL-20-M: 7 2 4 1",
      "WSH-M8: 56 200 1 144",
    ]
    expect tab.texts(css(".substitution")) == [
      "7 × KIT-P200 → 14 × BRG-204 + 7 × SEAL-20 + 14 × ORG-20-NBR + 56 × BLT-M8-30",
      "14 × BRG-204 → 14 × BRG-6204-Z",
      "7 × SEAL-20 → 7 × SEAL-20-M + 14 × ORG-20-NBR",
      "56 × BLT-M8-30 → 56 × BLT-M8-30-ZN + 56 × WSH-M8",
      "14 × BRG-6204-Z → 14 × BRG-6204-2RS",
      "28 × ORG-20-NBR → 28 × ORG-20-FKM",
    ]
    expect tab.texts(css(".why"))[5] == "Nitrile swells in synthetic oils. Notice 9, Mar 1, 2027"

    tab.type("Pieces needed", each("", "0", "2.5"))
    expect order_rows(tab).is_empty()
      and tab.is_visible("Enter a whole number from 1 to 1,000,000.")
  })
}

test "the packs for one quantity aren't shown beside another" with test_tabs {
  play(() => {
    tab = with_sample().open_tab("/parts/BRG-204")
    tab.set_network(:offline)
    tab.type("Pieces needed", "500")
    expect order_rows(tab).is_empty()
  })
}

type Network = working | down | late | lossy

test "however the network behaves, a lookup shows the packs for what's typed, or none" (
  typings: [(Network, Quantity); 3],
) with test_tabs {
  play(() => {
    tab = with_sample().open_tab("/parts/BRG-204")
    var right = ""
    for (network, pieces) in typings {
      tab.set_network(
        match network {
          :working => :ok
          :down => :offline
          :late => :late_reply(5s)
          :lossy => :lost_reply(2)
        },
        optional: true,
      )
      tab.type("Pieces needed", "{pieces}")
      packs = (pieces + 9) / 10
      right = "BRG-6204-2RS: {pieces.with_commas()} 10 {packs.with_commas()} {packs * 10 - pieces}"
      for _ in 0..2 {
        expect order_rows(tab).all(row => row == right)
        scenarios.wait(3s)
      }
    }

    tab.set_network(:ok)
    expect scenarios.becomes_true(1m, () => order_rows(tab) == [copy right])
  })
}

test "a part that nothing replaces has no packs, and says why" with test_tabs {
  play(() => {
    tab = with_sample().open_tab("/parts/SW-HG-3")
    expect order_rows(tab).is_empty()
    expect tab.texts(css(".gaps li")) == ["1 × SW-HG-3 is discontinued, and nothing replaces it."]
    expect tab.texts(css(".substitution")) == ["1 × SW-HG-3 → nothing replaces it"]
    expect tab.has_text(css(".why"), "Mercury switches are banned")
  })
}

test "a quantity that grows past a billion is refused, and one that reaches it isn't"
    with test_tabs {
  play(() => {
    admin = signed_in("admin")
    for number in ["A", "B", "C"] { add_part(admin, number, 3) }
    _ = admin.send(replacing("A", [("B", 1000)]))
    _ = admin.send(replacing("B", [("C", 1000)]))
    tab = admin.open_tab("/parts/A")
    tab.type("Pieces needed", "1000")
    expect order_rows(tab) == ["C: 1,000,000,000 3 333,333,334 2"]
    tab.type("Pieces needed", "1001")
    expect order_rows(tab).is_empty() and tab.has_text(css(".lookup"), "more than a billion")
  })
}

// Each part is replaced by the next and by the kit, whose steps are therefore followed 699 times.
test "a part that has too many steps by itself says so" with test_tabs {
  set_time_limit(5m)
  play(() => {
    admin = with_wide_kit()
    teeth = List.filled_by(700, i => "T-{i}")
    new_parts = teeth.map(number => NewPart { number, description: "A part", pack_size: 1 })
    _ = admin.send(Server.parts.add_many(new_parts))
    for i in 1..teeth.size {
      _ = admin.send(replacing(teeth[i - 1], [(copy teeth[i], 1), ("TOP", 1)]))
    }

    tab = admin.open_tab("/parts/T-0")
    expect tab.is_visible("This part has too many steps to show.")
  })
}

test "the map has each part once, after all that leads to it, and an arrow for each link"
    with test_tabs {
  play(() => {
    tab = with_sample().open_tab("/parts/KIT-P200")
    tab.type("Pieces needed", "3")
    (numbers, captions) = (tab.texts(css(".box .part-number")), tab.texts(css(".box .caption")))
    places = tab.bounding_boxes(css(".box rect"))
    lefts = Set.of(places.map(it => it.x.to_int_clamped(0, 9999))).keys().sorted()
    drawn = List.filled_by(numbers.size, i => {
      "{lefts.find(places[i].x.to_int_clamped(0, 9999)) else -1}: {numbers[i]}, {captions[i]}"
    })

    expect drawn.sorted() == [
      "0: KIT-P200, 3 pieces, replaced",
      "1: BLT-M8-30, 24 pieces, replaced",
      "1: BRG-204, 6 pieces, replaced",
      "1: SEAL-20, 3 pieces, replaced",
      "2: BLT-M8-30-ZN, 24 pieces, current",
      "2: BRG-6204-Z, 6 pieces, replaced",
      "2: ORG-20-NBR, 12 pieces, replaced",
      "2: SEAL-20-M, 3 pieces, current",
      "2: WSH-M8, 24 pieces, current",
      "3: BRG-6204-2RS, 6 pieces, current",
      "3: ORG-20-FKM, 12 pieces, current",
    ]
    expect places.all(place => places.count(other => other.overlaps(place)) == 1)
    expect tab.count(css(".map path")) == 11
  })
}

test "the map's captions are quantities of pieces" with test_tabs {
  play(() => {
    tab = with_sample().open_tab("/parts/VLV-12-G")
    expect tab.texts(css(".box .caption"))
      == ["1 piece, replaced", "1 piece, current", "2 pieces, current"]
    tab.type("Pieces needed", "600")
    expect tab.texts(css(".box .caption"))[2] == "1,200 pieces, current"
  })
}

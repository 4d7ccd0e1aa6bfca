import ./state { Part, Replacement, Status }
import ./tracing { Step, TooManySteps }

fn put(edit parts: Parts, number: Text, status: Status = :current, pack_size: Int = 1) {
  parts.put(number, Part { description: "A part", pack_size, status })
}

fn replaced(by: [(Text, Int)]) -> Status {
  :replaced(by.map(((number, quantity)) => Replacement { number, quantity }))
}

fn amount(pieces: Int, number: Text) -> Amount { Amount { number, pieces } }

test "quantities are combined before they're rounded up" {
  var parts = Parts()
  put(edit parts, "NEW", pack_size: 10)
  put(edit parts, "OLD", replaced([("NEW", 2)]))
  order = order_for(parts, [amount(2, "OLD"), amount(3, "NEW"), amount(1, "OLD")])
  expect order.purchases
    == [Purchase { number: "NEW", needed: 9, pack_size: 10, packs: 1, surplus: 1 }]
  expect order_for(parts, [amount(5, "OLD")]).purchases[0].surplus == 0
  expect order_for(parts, []).purchases.is_empty()
}

test "a chain multiplies, splits and ends in a part that's gone" {
  var parts = Parts()
  put(edit parts, "A", replaced([("B", 2), ("GONE", 1)]))
  put(edit parts, "B", replaced([("C", 3)]))
  put(edit parts, "C", pack_size: 25)
  put(edit parts, "GONE", :discontinued)
  order = order_for(parts, [amount(5, "A"), amount(7, "TYPO")])
  expect order.traces[0]?.steps == [
    Step { takes: amount(5, "A"), gives: [amount(10, "B"), amount(5, "GONE")] },
    Step { takes: amount(10, "B"), gives: [amount(30, "C")] },
  ]
  expect order.purchases
    == [Purchase { number: "C", needed: 30, pack_size: 25, packs: 2, surplus: 20 }]
  expect order.left_out == [amount(5, "GONE"), amount(7, "TYPO")]
}

test "a chain that splits and meets 29 times takes few steps, and one more is too many pieces" {
  var parts = Parts()
  for i in 0..30 {
    put(edit parts, "P{i}", replaced([("L{i}", 1), ("R{i}", 1)]))
    for side in ["L", "R"] { put(edit parts, "{side}{i}", replaced([("P{i + 1}", 1)])) }
  }

  put(edit parts, "P30")
  order = order_for(parts, [amount(1, "P1"), amount(2, "P0")])
  expect order.traces[0]?.steps.size == 87 and order.traces[1] is none
  expect order.purchases.map(it => it.needed) == [1 << 29]
}

test "the limit is on the whole of a step, even if its pieces arrive by chains of two lengths" {
  var parts = Parts()
  put(edit parts, "A", replaced([("B", 1), ("C", 1)]))
  put(edit parts, "B", replaced([("C", 1)]))
  put(edit parts, "C", replaced([("D", 1000)]))
  put(edit parts, "D")
  order = order_for(parts, [amount(500_000, "A"), amount(500_001, "A")])
  expect order.traces[1] is none
  expect order.purchases.map(it => it.needed) == [1_000_000_000]
}

test "an order's steps may name 600,000 parts, and no more" {
  set_time_limit(2m)
  var parts = Parts()
  for i in 0..300 { put(edit parts, "D-{i}", replaced([("D-{i + 1}", 1)])) }
  put(edit parts, "D-300")
  put(edit parts, "GONE", :discontinued)
  lines = List.filled(1000, amount(1, "D-0")) + [amount(1, "D-300"), amount(1, "TYPO")]
  expect order_for(parts, lines).purchases.map(it => it.needed) == [1001]
  expect order_for(parts, lines + [amount(1, "GONE")]) fails TooManySteps {}
}

type Index = Int where 0 <= it < 7
type Few = Int where 1 <= it <= 12

// The slow way to count: follow every path by itself.
fn count_paths(parts: Parts, from: Text, target: Text) -> Int {
  match parts.get(from)?.status {
    some(:replaced(all)) => all.sum(it => it.quantity * count_paths(parts, it.number, target))
    else => if from == target { 1 } else { 0 }
  }
}

// Links only go from a lower number to a higher one, so there's no loop.
fn catalog_of(links: [(Index, Index, Few)], gone: Index, pack_size: Few) -> Parts {
  var parts = Parts()
  for i in 0..7 {
    later = Map.of(links.filter(link => link.0 == i and link.1 > i), link => ("P{link.1}", link.2))
    status: Status = if not later.is_empty() {
      replaced(later.map((number, quantity) => (copy number, Int(quantity))))
    } else if i == gone {
      :discontinued
    } else {
      :current
    }

    put(edit parts, "P{i}", status, pack_size + i)
  }

  parts
}

test "an order matches counting every path, and adding packs until there are enough" (
  links: List<(Index, Index, Few)>,
  lines: List<(Index, Few)>,
  gone: Index,
  pack_size: Few,
) {
  parts = catalog_of(links, gone, pack_size)
  order = order_for(parts, lines.map(((i, pieces)) => amount(pieces, "P{i}")))
  for i in 0..7 {
    needed = lines.sum(((from, pieces)) => pieces * count_paths(parts, "P{from}", "P{i}"))
    bought = order.purchases.filter(it => it.number == "P{i}")
    if needed == 0 or i == gone {
      expect bought.is_empty()
      expect order.left_out.filter(it => it.number == "P{i}").sum(it => it.pieces) == needed
    } else {
      var packs = 0
      while packs * (pack_size + i) < needed { packs += 1 }
      surplus = packs * (pack_size + i) - needed
      expect bought.map(it => (Int(it.needed), it.packs, it.surplus)) == [(needed, packs, surplus)]
    }
  }
}

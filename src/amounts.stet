// So many pieces of a part.

pub type Pieces = Int where it >= 1

pub data Amount { number: Text, pieces: Pieces }

pub spec fn pieces_of(amounts: [Amount], number: Text) -> Int {
  amounts.sum(it => if it.number == number { it.pieces } else { 0 })
}

pub spec fn has_each_part_once(amounts: [Amount]) -> Bool {
  every i in 0..amounts.size {
    every j in 0..i { amounts[i].number != amounts[j].number }
  }
}

// Adds up the amounts of each part, and keeps the parts in the order that they first came.
pub fn combined(amounts: [Amount]) -> List<Amount> {
  claim has_each_part_once(result)
  claim every number: Text { pieces_of(result, number) == pieces_of(amounts, number) }
  claim every total in result { total.pieces == pieces_of(amounts, total.number) }
  claim every total in result { amounts.any(it => it.number == total.number) }
  claim result.sum(it => it.pieces) == amounts.sum(it => it.pieces)
  claim every amount in amounts { result.any(it => it.number == amount.number) }
  claim every number: Text {
    if pieces_of(amounts, number) > 0 { result.any(it => it.number == number) }
  }

  var totals = List<Amount>(), positions = Map<Text, Int>()
  for done, amount in amounts {
    invariant every number, at in positions {
      0 <= at < totals.size and totals[at].number == number
    }

    invariant every i in 0..totals.size { positions.get(totals[i].number) == i }
    invariant every number: Text {
      pieces_of(totals, number) == pieces_of(amounts[..done], number)
    }

    invariant totals.sum(it => it.pieces) == amounts[..done].sum(it => it.pieces)
    invariant every total in totals { total.pieces == pieces_of(amounts[..done], total.number) }
    invariant every number: Text {
      positions.has(number) == amounts[..done].any(it => it.number == number)
    }

    invariant every number: Text {
      positions.has(number) or pieces_of(amounts[..done], number) == 0
    }

    if positions.get(amount.number) is some(at) {
      totals[at].pieces += amount.pieces
    } else {
      positions[amount.number] = totals.size
      totals.push(amount)
    }
  }

  totals
}

pub proof fn counts_its_own(amounts: [Amount]) {
  require has_each_part_once(amounts)
  claim every it in amounts { pieces_of(amounts, it.number) == it.pieces }

  if amounts.size > 0 { counts_its_own(amounts[..amounts.size - 1]) }
}

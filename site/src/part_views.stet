// The small pieces that name a part.
import ../../src/shown { ShownAmount, Standing }
import ../../src/state { Details }
import ./part_address { part_address }

pub view PartLink(number: Str) {
  <a class="part-number" href={part_address(number)}>{number}</a>
}

// A number that isn't in the catalog has no page to link to.
pub view PartNumber(number: Str, is_linked: Bool) {
  if is_linked {
    <PartLink number={number}/>
  } else {
    <span class="part-number">{number}</span>
  }
}

// As in "12 × BRG-204".
pub view Pieces(count: Int, number: Str, is_linked: Bool = false) {
  <span class="pieces">
    "{count.with_commas()} × " <PartNumber number={number} is_linked={is_linked}/>
  </span>
}

pub view LinkedPieces(amount: ShownAmount) {
  <Pieces count={amount.pieces} number={amount.number} is_linked={amount.standing is not :unknown}/>
}

// As in "1 × VLV-20 + 2 × ADP-12".
pub view PiecesTogether(amounts: [ShownAmount]) {
  for i, amount in amounts {
    if i > 0 { " + " }
    <LinkedPieces amount={amount}/>
  }
}

pub view StandingBadge(standing: Standing) {
  <span
    class="badge"
    class.success={standing is :current}
    class.primary={standing is :replaced}
    class.danger={standing is :discontinued}
    class.warning={standing is :unknown}
  >
    {standing.label}
  </span>
}

// As in "Oil filter · Packs of 10".
pub fn details_text(details: Details) -> Text {
  size = details.pack_size
  "{details.description} · {if size == 1 { "Sold singly" } else { "Packs of {size.with_commas()}" }}"
}

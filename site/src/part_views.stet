// The small pieces that name a part.
import ../../src/shown { ShownAmount, Standing }
import ../../src/state { Details }

pub view PartLink(number: Str) { <a class="part-number" href="/parts/{number}">{number}</a> }

// As in "12 × BRG-204". A number that isn't in the catalog has no page to link to.
pub view Pieces(amount: ShownAmount) {
  <span class="pieces">
    "{amount.pieces.with_commas()} × "
    if amount.standing is :unknown {
      <span class="part-number">{amount.number}</span>
    } else {
      <PartLink number={amount.number}/>
    }
  </span>
}

// As in "1 × VLV-20 + 2 × ADP-12".
pub view PiecesTogether(amounts: [ShownAmount]) {
  for i, amount in amounts {
    if i > 0 { " + " }
    <Pieces amount={amount}/>
  }
}

pub view StandingBadge(standing: Standing) {
  <span
    class="badge"
    class.success={standing is :current}
    class.primary={standing is :replaced}
    class.danger={standing is :discontinued}
    class.warning={standing is :unknown}
  >
    {standing.label}
  </span>
}

// As in "Oil filter · Packs of 10".
pub fn details_text(details: Details) -> Text {
  size = details.pack_size
  "{details.description} · {if size == 1 { "Sold singly" } else { "Packs of {size.with_commas()}" }}"
}

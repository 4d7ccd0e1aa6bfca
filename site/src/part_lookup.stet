// What to order for some quantity of one part.
import calls
import ../../share/values { Quantity }
import ../../src/explaining
import ./chain_map { ChainMap }
import ./order_table { Gaps, OrderTable }
import ./steps { Steps }

pub view PartLookup(number: Str) {
  var quantity: Quantity? = 1
  live fresh = Server.explaining.one_part(number, @quantity else 1)
  live order = calls.keep_previous(@fresh)

  <section class="lookup">
    <header>
      <h2>"What to order"</h2>
      <label class="inline-field">
        "Pieces needed" <input inputmode="numeric" value={edit @quantity}/>
      </label>
    </header>
    if @quantity is none {
      <p class="muted">"Enter a whole number from 1 to 1,000,000."</p>
    } else if @fresh.failure is some(error) and error.kind is :invalid {
      <p class="muted">{error.message}</p>
    } else if @order.value is some(found) {
      // The answer for an earlier quantity is invisible, and only keeps the page from jumping.
      <div class="stack" class.is-stale={@order.is_stale} aria-busy={@order.is_stale}>
        <Gaps order={found}/>
        if not found.rows.is_empty() { <OrderTable rows={found.rows} shows_sources={false}/> }
        for line in found.lines key line.asked.number {
          if not line.steps.is_empty() { <h3>"The steps that lead there"</h3> }
          <div class="map-and-steps">
            <ChainMap line={line}/><Steps line={line} whys={found.whys}/>
          </div>
        }
      </div>
    }
  </section>
}

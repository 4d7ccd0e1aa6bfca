// One saved list, and the order that it comes to today.
import ../../src/explaining { ShownOrder }
import ../../src/lists
import ./layout { Shell }
import ./order_table { Gaps, OrderTable }

view ListScreen(id: Text) at "/lists/{id}" in Shell {
  live list = await Server.lists.open(id)

  <title>{@list.name}</title>
  <header><h1>{@list.name}</h1></header>
  <Figures order={@list.order}/>
  <Gaps order={@list.order}/>
  <OrderTable rows={@list.order.rows}/>
}

view Figures(order: ShownOrder) {
  live replaced_count = order.lines.count(line => line.asked.standing is :replaced)

  <dl class="stats">
    <div>
      <dt>"Lines on your list"</dt>
      <dd>{order.lines.size.with_commas()}</dd>
      <dd>"{@replaced_count.with_commas()} replaced"</dd>
    </div>
    <div><dt>"Current parts"</dt><dd>{order.rows.size.with_commas()}</dd></div>
    <div><dt>"Packs to order"</dt><dd>{order.rows.sum(row => row.packs).with_commas()}</dd></div>
    <div><dt>"Surplus pieces"</dt><dd>{order.rows.sum(row => row.surplus).with_commas()}</dd></div>
  </dl>
}

// The buttons that take one package, or all those that are ticked.
must only panic explicitly

import widgets/toasts
import ../../share/balance { excess_over }
import ../../share/beef { Item }
import ../../share/class_list { Classes }
import ../../share/overs { OverClass }
import ../../share/weights { Pounds }
import ../../src/balances { Standing }
import ../../src/packages { Selection }
import ../../src/takes { Receipt }
import ./classes { Stocked }
import ./standings { balance_in, total_left }

data RecentTake { order_id: Text, news: Text, items: List<Item>, receipts: List<Receipt> }

// This is outside any view, since a package's row goes as soon as it's taken.
var recent: RecentTake? = none

fn take_out(order_id: Text, taker: Standing, items: Selection) {
  receipts = await Server.takes.take_out(order_id, taker.id, copy items)
  news = "Took {beef.describe(items)} for {taker.name}."
  @recent = RecentTake { order_id, news, items, receipts }
}

// If an action did this waiting, someone who closed the page would be warned of an unsaved change.
task offer_undo {
  restart on @recent

  latest = copy @recent else return
  if await toasts.show_with_button(latest.news, "Undo", kind: :success) { undo(latest) }
}

action undo(taken: RecentTake) {
  queue if running

  await Server.takes.put_back(taken.order_id, copy taken.receipts)
  toasts.show("Put back {beef.itemize(taken.items)}.")
}

pub view TakeButton(order_id: Text, taker: Standing, item: Item) {
  <button
    class="small"
    aria-label="Take {item.title()}"
    on.click={await take_out(order_id, taker, [item])}
  >
    "Take"
  </button>
}

// The bar that adds up the ticked packages. `children` is for any more buttons.
pub view Basket(
  order_id: Text,
  classes: Classes,
  taker: Standing,
  ticked: List<Stocked>,
  on.clear,
  children: view(),
) {
  live items = ticked.map(it => it.item)
  live over = how_far_over(classes, ticked, taker)
  live selection = Selection.of(@items)

  <div class="card row basket">
    <p role="status">
      <strong>{beef.itemize(@items)}</strong>
      if @selection is none {
        <small class="danger">"Tick up to {beef.max_selection} packages at a time."</small>
      } else if @over is some(over) {
        <small class="danger">"That's {over}."</small>
      }
    </p>
    <div class="row end">
      <button class="ghost" on.click={on.clear()}>"Clear"</button>
      children()
      <button
        class="primary"
        disabled={@selection is none or @over is not none}
        on.click={
          chosen = copy @selection else return
          await take_out(order_id, taker, chosen)
          await on.clear()
        }
      >
        if @items.size == 1 { "Take it" } else { "Take these" }
      </button>
    </div>
  </div>
}

// This is none if the packages fit together.
fn how_far_over(classes: Classes, ticked: [Stocked], taker: Standing) -> Text? {
  over_classes = classes.all().filter_map(class => {
    weight = weight_of(ticked.filter(it => it.class == class))
    excess = balance_in(taker, class).excess(weight)
    if weight > 0 and excess > 0 {
      OverClass { noun: classes.noun(class), weight: excess }
    } else {
      none
    }
  })

  overs.for_ticked(over_classes, excess_over(total_left(taker), weight_of(ticked)), taker.name)
}

fn weight_of(stock: [Stocked]) -> Pounds { stock.sum(it => it.item.label.weight) }

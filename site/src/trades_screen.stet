// The offers that are open, and the trades that have been settled.
import widgets/dialog
import widgets/relative_time { RelativeTime }
import ../../share/beef { Portion }
import ../../share/class_list { Classes }
import ../../share/weights { lb }
import ../../src/balances
import ../../src/orders
import ../../src/trades { ListedTrade }
import ./classes { ClassName, slot_of }
import ./layout { OrderLayout }
import ./offer_form { OfferForm }
import ./standings { standing_of }

view TradesScreen(order_id: Text) at "/orders/{order_id}/trades" in OrderLayout {
  live order = await Server.orders.summary(order_id)
  live listed = await Server.trades.list(order_id)
  live everyone = await Server.balances.everyone(order_id)
  live offers =
    @listed.filter(trade => trade.status == :offered).sorted_by(trade => not trade.may_answer)
  live settled = @listed.filter(trade => trade.status != :offered)
  var is_offering = false

  <title>"Trades · {@order.details.name}"</title>
  <header>
    <hgroup>
      <h1>"Trades"</h1>
      <p>"Swap some of one class for another, at any rate that both households agree to."</p>
    </hgroup>
    <button class="primary" disabled={@everyone.size < 2} on.click={@is_offering = true}>
      "Offer a trade"
    </button>
  </header>
  if @offers.is_empty() {
    <p class="empty">
      "No offers are open. More ground beef than you'll ever eat? Someone may want it."
    </p>
  } else {
    <div class="cards">
      for trade in @offers {
        <OfferCard order_id={order_id} classes={@order.classes} trade={trade}/>
      }
    </div>
  }
  if not @settled.is_empty() {
    <section>
      <h2>"Settled"</h2>
      <ul class="list settled">
        for trade in @settled { <SettledRow classes={@order.classes} trade={trade}/> }
      </ul>
    </section>
  }
  if @is_offering {
    <OfferForm
      order_id={order_id}
      classes={@order.classes}
      ours={standing_of(@everyone, @order.household_id)}
      everyone={@everyone}
      on.close={@is_offering = false}
    />
  }
}

view OfferCard(order_id: Text, classes: Classes, trade: ListedTrade) {
  <article class="card proposal">
    <hgroup>
      <h2>
        if trade.may_answer { "An offer from {trade.from}" } else { "Waiting for {trade.to}" }
      </h2>
      <p>"Offered by {trade.person} · " <RelativeTime at={trade.at} is_past={true}/></p>
    </hgroup>
    <div class="sides">
      <Side
        caption={caption_for(trade.from, is_ours: trade.may_withdraw, is_for_us: trade.may_answer)}
        classes={classes}
        portion={trade.gives}
      />
      <Side
        caption={caption_for(trade.to, is_ours: trade.may_answer, is_for_us: trade.may_withdraw)}
        classes={classes}
        portion={trade.gets}
      />
    </div>
    if not trade.note.is_blank() { <q>{trade.note}</q> }
    if trade.problem is some(problem) { <p class="alert warning">{problem}</p> }
    for shortage in trade.shortages {
      <p class="alert warning">
        "The freezer is {lb(shortage.weight)} short of {classes.noun(shortage.class)}."
      </p>
    }
    <OfferButtons order_id={order_id} classes={classes} trade={trade}/>
  </article>
}

fn caption_for(giver: Str, is_ours: Bool, is_for_us: Bool) -> Text {
  if is_ours { "You give" } else if is_for_us { "You get" } else { "From {giver}" }
}

view Side(caption: Str, classes: Classes, portion: Portion) {
  <div class="trade-side beef-{slot_of(classes, portion.class).name}">
    <small class="muted">{caption}</small>
    <p class="figure">{lb(portion.weight)}</p>
    <ClassName of={portion.class} classes={classes}/>
  </div>
}

view OfferButtons(order_id: Text, classes: Classes, trade: ListedTrade) {
  action accept() {
    skip if running

    detail = "You give {classes.in_words(trade.gets)}, and get {classes.in_words(trade.gives)}. Only another trade can undo that."
    if await dialog.confirm("Trade with {trade.from}?", detail, accept: "Make the trade") {
      await Server.trades.accept(order_id, trade.id)
    }
  }

  <footer class="row">
    if trade.may_answer {
      <button class="primary" disabled={trade.problem is not none} on.click={accept()}>
        "Accept"
      </button>
      <button on.click={await Server.trades.decline(order_id, trade.id)}>"Decline"</button>
    }
    if trade.may_withdraw {
      <button on.click={await Server.trades.withdraw(order_id, trade.id)}>"Withdraw"</button>
    }
  </footer>
}

view SettledRow(classes: Classes, trade: ListedTrade) {
  <li>
    <div>
      "{classes.in_words(trade.gives)} for {classes.in_words(trade.gets)}"
      <small>"Offered by {trade.from} to {trade.to}"</small>
    </div>
    <span class="badge outcome" class.success={trade.status == :accepted}>{trade.status.name}</span>
  </li>
}

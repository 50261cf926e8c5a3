// An order's first screen: what this household has left, and how everyone else stands.
import icons { Icon }
import ../../share/balance { Balance }
import ../../share/class_list { Classes }
import ../../share/overs
import ../../share/weights { lb }
import ../../src/activity
import ../../src/balances { Standing }
import ../../src/orders { Summary }
import ../../src/packages
import ./activity_screen { EventList }
import ./classes { ClassName, Stocked, classify, slot_of }
import ./layout { OrderLayout }
import ./order_editor { OrderEditor }
import ./standings {
  StandingsTable, balance_in, classes_in_use, excess_of, left_or_over, percent_left, standing_of,
  total_left,
}
import ./steer { Steer }

view ShareScreen(order_id: Text) at "/orders/{order_id}" in OrderLayout {
  live order = await Server.orders.summary(order_id)
  live everyone = await Server.balances.everyone(order_id)
  live items = await Server.packages.list(order_id)
  live lately = await Server.activity.newest(order_id, none)
  live waiting = await Server.orders.waiting(order_id)
  live ours = standing_of(@everyone, @order.household_id)
  live stock = classify(@order.classes, @items)
  live in_use = classes_in_use(@everyone)

  <title>"Our share · {@order.details.name}"</title>
  <Reminder count={@waiting.trades} noun="trade" href="/orders/{order_id}/trades"/>
  <Reminder count={@waiting.requests} noun="request" href="/orders/{order_id}/requests"/>
  <Headline order={@order} ours={@ours}/>
  if @in_use.is_empty() {
    <NothingListed order={@order}/>
  } else {
    <HeldBack classes={@order.classes} ours={@ours}/>
    <div class="balances">
      for class in @in_use key class {
        <BalanceCard
          order_id={order_id}
          classes={@order.classes}
          balance={balance_in(@ours, class)}
          ours={@ours}
          stock={@stock}
        />
      }
    </div>
    <section>
      <h2>"What everyone has left"</h2>
      <StandingsTable classes={@order.classes} everyone={@everyone}/>
    </section>
  }
  <section>
    <header><h2>"Lately"</h2><a href="/orders/{order_id}/activity">"See it all"</a></header>
    <EventList events={@lately.events[..min(4, @lately.events.size)]}/>
  </section>
}

view Reminder(count: Int, noun: Str, ...a) {
  if count > 0 {
    <a class="alert warning" ...>
      "{count.with_noun("{noun} is", "{noun}s are")} waiting for your answer."
    </a>
  }
}

view Headline(order: Summary, ours: Standing) {
  live owed = ours.balances.sum(it => it.owed())
  live taken = ours.balances.sum(it => it.taken)
  live percents = Map.of(ours.balances, it => (it.class, percent_left(it)))
  var is_editing = false

  <div class="headline">
    <div class="stack">
      <hgroup>
        <p class="household">{ours.name}</p>
        <h1>{left_or_over(total_left(ours))}</h1>
        <p>"You've taken {lb(@taken)} of your {lb(@owed)}."</p>
      </hgroup>
      if not order.details.directions.is_blank() {
        <p class="directions"><Icon name={icons.map_pin}/>{order.details.directions}</p>
      }
      <div class="row">
        <a class="button primary" href="/orders/{order.id}/freezer">"Open the freezer"</a>
        <a class="button ghost" href="/orders/{order.id}/classes">
          <Icon name={icons.tags}/>"Classes"
        </a>
        if order.is_organizer {
          <button class="ghost" on.click={@is_editing = true}>
            <Icon name={icons.pencil}/>"Edit the order"
          </button>
        }
      </div>
    </div>
    <Steer percents={@percents} label="A steer, filled in as far as you have each class left"/>
  </div>
  if @is_editing {
    <OrderEditor order_id={order.id} details={order.details} on.close={@is_editing = false}/>
  }
}

view NothingListed(order: Summary) {
  <div class="empty">
    if order.is_organizer {
      <p>
        "First " <a href="/orders/{order.id}/households">"enter everyone's share"</a>
        ", and then " <a href="/orders/{order.id}/freezer">"list the packages"</a> "."
      </p>
    } else {
      <p>"Your share will be here once the organizer has listed the packages."</p>
    }
  </div>
}

// Says why a household can't take all that the cards below show as left.
view HeldBack(classes: Classes, ours: Standing) {
  live excesses = ours.balances
    .filter(it => it.left() < 0)
    .map(it => overs.in_class(-it.left(), classes.noun(it.class)))
  live elsewhere = ours.balances.filter(it => it.left() > 0).sum(it => it.left())
  live total = total_left(ours)

  if not @excesses.is_empty() and @elsewhere > 0 {
    outcome = if @total > 0 { "only {lb(@total)} of that fits" } else { "nothing fits" }
    <p class="alert warning held-back">
      "You're {@excesses.join(", and ")}, which counts against your total. So although you have {lb(@elsewhere)} left in other classes, {outcome}."
    </p>
  }
}

view BalanceCard(
  order_id: Text,
  classes: Classes,
  balance: Balance,
  ours: Standing,
  stock: [Stocked],
) {
  live class = balance.class
  live slot = slot_of(classes, @class)
  live in_class = stock.filter(package => package.class == @class)
  live fitting = @in_class.count(package => excess_of(package, ours).fits())
  live filter = if @fitting > 0 { "class:{@slot.name},fit:fits" } else { "class:{@slot.name}" }

  <article class="card balance beef-{@slot.name}">
    <h2><ClassName of={@class} classes={classes}/></h2>
    <p class="figure" class.danger={balance.left() < 0}>{left_or_over(balance.left())}</p>
    <div class="gauge"><div style.width="{percent_left(balance)}%"></div></div>
    <Sums balance={balance}/>
    if @in_class.is_empty() {
      <p class="fitting muted">"None in the freezer"</p>
    } else {
      <a class="fitting" href="/orders/{order_id}/freezer?filter={@filter}">
        match @fitting {
          0 => "Nothing fits"
          1 => "1 package fits"
          else => "{@fitting} to choose from"
        }
      </a>
    }
  </article>
}

view Sums(balance: Balance) {
  <dl class="sums">
    <div><dt>"Share"</dt><dd>{lb(balance.share)}</dd></div>
    if balance.traded != 0 {
      sign = if balance.traded > 0 { "+" } else { "" }
      <div><dt>"Traded"</dt><dd>"{sign}{lb(balance.traded)}"</dd></div>
    }
    <div><dt>"Taken"</dt><dd>{lb(balance.taken)}</dd></div>
  </dl>
}

// Requests for packages that don't fit, which an organizer answers.
import calls
import widgets/relative_time { RelativeTime }
import widgets/toasts
import ../../share/beef
import ../../share/overs
import ../../src/orders { Summary }
import ../../src/records { RequestStatus }
import ../../src/requests { ListedRequest }
import ./layout { OrderLayout }

view RequestsScreen(order_id: Text) at "/orders/{order_id}/requests" in OrderLayout {
  live order = await Server.orders.summary(order_id)
  live listed = await Server.requests.list(order_id)
  live waiting = @listed.filter(request => request.status == :waiting)
  live settled = @listed.filter(request => request.status != :waiting)

  <title>"Requests · {@order.details.name}"</title>
  <header>
    <hgroup>
      <h1>"Requests"</h1>
      <p>"A package that doesn't fit a household's share needs the organizer's approval."</p>
    </hgroup>
  </header>
  if @waiting.is_empty() {
    <p class="empty">
      "No requests are waiting. To make one, press Ask beside a package in the freezer."
    </p>
  } else {
    <div class="cards">
      for request in @waiting key request.question.id {
        <RequestCard order={@order} request={request}/>
      }
    </div>
  }
  if not @settled.is_empty() {
    <section>
      <h2>"Settled lately"</h2>
      <ul class="list settled">
        for request in @settled key request.question.id { <SettledRow request={request}/> }
      </ul>
    </section>
  }
}

view RequestCard(order: Summary, request: ListedRequest) {
  live item = request.question.item
  live excess = request.question.excess

  <article class="card proposal">
    <hgroup>
      <h2>{beef.describe([@item])}</h2>
      <p>
        "{request.person} asked, for {request.household} · "
        <RelativeTime at={request.at} is_past={true}/>
      </p>
    </hgroup>
    if not request.note.is_blank() { <q>{request.note}</q> }
    if request.problem is some(problem) {
      <p class="alert warning">{problem}</p>
    } else if not @excess.fits() {
      noun = order.classes.noun(request.question.class)
      <p class="alert warning">"This would put them {overs.for_request(@excess, noun)}."</p>
    } else {
      <p class="alert success">"This now fits their share."</p>
    }
    <RequestButtons order={order} request={request}/>
  </article>
}

view RequestButtons(order: Summary, request: ListedRequest) {
  live decision = calls.deciding_on(request.question)
  live what = "{request.question.item.title()} for {request.household}"

  <footer class="row">
    if order.is_organizer {
      <button
        class="primary"
        aria-label="Approve {@what}"
        disabled={request.problem is not none}
        on.click={
          news = "Approved {@what}."
          await Server.requests.approve(order.id, @decision.seen)
          toasts.show(news, kind: :success)
        }
      >
        "Approve"
      </button>
    }
    if request.household_id == order.household_id {
      <button
        aria-label="Withdraw {@what}"
        on.click={await Server.requests.withdraw(order.id, request.question.id)}
      >
        "Withdraw"
      </button>
    } else if order.is_organizer {
      <button
        aria-label="Decline {@what}"
        on.click={await Server.requests.decline(order.id, request.question.id)}
      >
        "Decline"
      </button>
    }
  </footer>
}

view SettledRow(request: ListedRequest) {
  <li>
    <div>{beef.describe([request.question.item])}<small>"For {request.household}"</small></div>
    <span class="badge" class.success={request.status == :approved}>{outcome(request.status)}</span>
  </li>
}

table outcome(status: RequestStatus) -> Str {
  :waiting   => "Waiting"
  :approved  => "Approved"
  :declined  => "Declined"
  :withdrawn => "Withdrawn"
  :lapsed    => "Gone or changed"
}

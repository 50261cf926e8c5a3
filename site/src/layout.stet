// The frames that go around the screens.
import avatar { Avatar }
import icons { Icon }
import router
import widgets/dialog
import widgets/menus
import ../../src/account
import ../../src/orders
import ./notices { WithToasts }
import ./sign_in { SignInAgain }

// Goes around every screen.
pub view Layout(children: view()) {
  <title>"Our Share of the Steer"</title>
  if Server.session_ended { <SignInAgain/> }

  // An invisible screen keeps its typing and its scroll position.
  <WithToasts>
    <div class.signed-out={Server.session_ended}>children()</div>
    <dialog.ConfirmDialog/>
  </WithToasts>

  // The last title wins, and the screen's may be private.
  if Server.session_ended { <title>"Sign in again"</title> }
}

// Goes around the screens that need no account.
pub view VisitorLayout(children: view()) in Layout {
  <main class="flow narrow">children()</main>
}

// Goes around the screens that aren't about any one order.
pub view AccountLayout(children: view()) in Layout {
  live name = await Server.account.my_name()

  <div class="shell">
    <header>
      <a class="brand" href="/"><Icon name={icons.beef}/><span>"Our Share of the Steer"</span></a>
      <AccountMenu name={@name}/>
    </header>
    <main class="flow narrow">children()</main>
  </div>
}

pub view OrderLayout(order_id: Text, children: view()) at "/orders/{order_id}" in Layout {
  live name = await Server.account.my_name()
  live order = await Server.orders.summary(order_id)
  live waiting = await Server.orders.waiting(order_id)

  // Shows what the other households do meanwhile.
  task live { await Server.follow_changes() }

  <div class="shell">
    <header>
      <a class="brand" href="/"><Icon name={icons.beef}/><span>{@order.details.name}</span></a>
      <nav>
        <NavLink section="" href="/orders/{order_id}">
          <Icon name={icons.chart_pie}/>"Share"
        </NavLink>
        <NavLink section="freezer" href="/orders/{order_id}/freezer">
          <Icon name={icons.snowflake}/>"Freezer"
        </NavLink>
        <NavLink section="trades" count={@waiting.trades} href="/orders/{order_id}/trades">
          <Icon name={icons.arrow_left_right}/>"Trades"
        </NavLink>
        <NavLink section="requests" count={@waiting.requests} href="/orders/{order_id}/requests">
          <Icon name={icons.hand}/>"Requests"
        </NavLink>
        <NavLink section="households" href="/orders/{order_id}/households">
          <Icon name={icons.users}/>"Households"
        </NavLink>
        <NavLink section="activity" href="/orders/{order_id}/activity">
          <Icon name={icons.scroll_text}/>"Activity"
        </NavLink>
      </nav>
      <AccountMenu name={@name}/>
    </header>
    <main class="flow">children()</main>
  </div>
}

// `section` is what follows the order's id in the link's path.
view NavLink(section: Str, count: Int = 0, children: view(), ...a) {
  live is_current = (router.segments().get(2) else "") == section

  <a aria-current={if @is_current { "page" }} ...>
    children()
    if count > 0 { <span class="count">"{count}"</span> }
  </a>
}

view AccountMenu(name: Str) {
  <div class="row end">
    <menus.Menu aria-label="Your account" class="ghost icon">
      view label() { <Avatar name={name}/> }
      <menus.MenuLink href="/">"Your orders"</menus.MenuLink>
      <menus.MenuLink href="/account">"Account"</menus.MenuLink>
      <menus.MenuItem on.click={Server.sign_out("/")}>"Sign out"</menus.MenuItem>
    </menus.Menu>
  </div>
}

// What an invitation link opens. Its code follows the #, which keeps it out of servers' logs.
import router
import ../../src/invitations { Preview }
import ./layout { AccountLayout }

view JoinScreen() at "/join" in AccountLayout {
  live code = router.fragment()
  live preview = Server.invitations.preview(@code)

  <title>"You're invited"</title>
  if @preview.failure is some(failure) {
    <h1>"This link doesn't work"</h1>
    <p>{failure.message}</p>
    <a href="/">"Go to your orders"</a>
  } else if @preview is some(preview) {
    <Invitation code={@code} preview={preview}/>
  }
}

view Invitation(code: Text, preview: Preview) {
  <div class="card stack">
    if preview.is_member {
      <h1>"You're in {preview.order}"</h1>
      <a class="button primary" href="/orders/{preview.order_id}">"See your share"</a>
    } else {
      <h1>"You're invited to {preview.order}"</h1>
      <p>
        "This link is for "
        <strong>{preview.household}</strong>
        ". What you take will count toward that household's share."
      </p>
      <button
        class="primary"
        on.click={
          await Server.invitations.accept(code)
          router.replace("/orders/{preview.order_id}")
        }
      >
        "Join {preview.household}"
      </button>
    }
  </div>
}

// The organizer's button that makes a household's invitation link, and the dialog that shows it.
import browser
import icons { Icon }
import widgets/toasts
import ../../src/invitations
import ../../src/records { Household }
import ./forms { FormDialog }

pub view InviteButton(order_id: Text, household: Household) {
  var link: Text? = none

  <button
    aria-label="Invite someone to {household.name}"
    on.click={
      code = await Server.invitations.create(order_id, household.id)
      @link = "{window.origin}/join#{code}"
    }
  >
    <Icon name={icons.link}/>"New invitation link"
  </button>
  if @link is some(link) {
    <LinkDialog household={household.name} link={link} on.close={@link = none}/>
  }
}

view LinkDialog(household: Str, link: Text, on.close) {
  action copy_link() {
    skip if running

    if await Clipboard.write(link) {
      toasts.show("The link is copied.", kind: :success)
    } else {
      toasts.show(
        "This browser wouldn't copy it. Select the link and copy it yourself.",
        kind: :warning,
      )
    }
  }

  <FormDialog title="Invite {household}" on.close={on.close()}>
    <p>
      "Send this only to them. Anyone who has it can join their household for the next 14 days, or until you make a new one."
    </p>
    <code class="invitation">{link}</code>
    <div class="row">
      <button class="end" on.click={on.close()}>"Done"</button>
      <button class="primary" autofocus on.click={copy_link()}>"Copy the link"</button>
    </div>
  </FormDialog>
}

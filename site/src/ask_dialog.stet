// The form that asks the organizer for a package.
import widgets/toasts
import ../../share/beef
import ../../share/class_list { Classes }
import ../../share/overs
import ../../src/balances { Standing }
import ../../src/requests
import ./classes { Stocked }
import ./forms { Field, FormButtons, FormDialog }
import ./standings { excess_of }

pub view AskDialog(order_id: Text, classes: Classes, taker: Standing, package: Stocked, on.close) {
  live item = package.item
  live over = overs.for_request(excess_of(package, taker), classes.noun(package.class))

  <FormDialog title="Ask for {beef.describe([@item])}" on.close={on.close()}>
    <p>
      "This would put {taker.name} {@over}. Until the organizer approves, another household can still take it."
    </p>
    <form
      on.submit={
        await Server.requests.ask(order_id, taker.id, @item, form)
        toasts.show("Your request is waiting for the organizer.")
        on.close()
      }
    >
      <Field
        label="Note, if you like"
        name="note"
        placeholder="It's for a birthday dinner."
        autocomplete="off"
      />
      <FormButtons submit="Send the request" on.cancel={on.close()}/>
    </form>
  </FormDialog>
}

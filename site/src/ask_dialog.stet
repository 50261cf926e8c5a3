// The form that asks the organizer for a package.
import widgets/toasts
import ../../share/beef
import ../../share/class_list { Classes }
import ../../src/balances { Standing }
import ../../src/requests
import ./classes { Stocked }
import ./forms { Field, FormButtons, FormDialog }
import ./standings { excess_of }

pub view AskDialog(order_id: Text, classes: Classes, taker: Standing, package: Stocked, on.close) {
  live item = package.item

  <FormDialog title="Ask for {beef.describe([@item])}" on.close={on.close()}>
    <p>
      "This would put {taker.name} {excess_of(package, taker).in_words(classes.noun(package.class))}. Until the organizer approves, another household can still take it."
    </p>
    <form
      on.submit={
        await Server.requests.ask(order_id, taker.id, @item, form)
        toasts.show("Your request is waiting for the organizer.")
        on.close()
      }
    >
      <Field
        label="Note, if you like"
        name="note"
        placeholder="It's for a birthday dinner."
        autocomplete="off"
      />
      <FormButtons submit="Send the request" on.cancel={on.close()}/>
    </form>
  </FormDialog>
}

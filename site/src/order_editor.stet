// The organizer's form for an order's name and directions.
import editing { Draft }
import router
import widgets/dialog
import ../../src/orders { Details }
import ./forms { Field, FormButtons, FormDialog }

pub view OrderEditor(order_id: Text, details: Details, on.close) {
  var draft = Draft.of(details)

  action delete() {
    skip if running

    detail = "Its packages, trades and activity will be gone for good."
    if await dialog.confirm(
      "Delete {details.name}?",
      detail,
      accept: "Delete",
      is_destructive: true,
    ) {
      await Server.orders.delete(order_id)
      router.replace("/")
    }
  }

  <FormDialog title="This order" on.close={on.close()}>
    <form
      edits={edit @draft}
      key={order_id}
      on.submit={
        await Server.orders.update(order_id, form)
        on.close()
      }
    >
      <Field label="Name of the order" value={edit @draft.name} required/>
      <label>
        "Where the freezer is"
        <textarea
          value={edit @draft.directions}
          placeholder="In our garage. Text before you come."
        ></textarea>
      </label>
      <div><button type="button" class="link" on.click={delete()}>"Delete this order"</button></div>
      <FormButtons submit="Save" on.cancel={on.close()}/>
    </form>
  </FormDialog>
}

import server/scenarios
import ./fixtures { stocked }
import ./main { play }

with scenarios

test "packages are numbered in order, and a number is never used again" {
  play(() => {
    steer = stocked()
    steer.ann.send(Server.packages.remove(steer.id, steer.items([11, 12])))
    added = steer.ann.send(Server.packages.add(steer.id, "Liver", :bones, "2x1.5 .75"))
    expect added.map(item => (item.number, "{item.label.weight}"))
      == [(13, "1.50"), (14, "1.50"), (15, "0.75")]
    expect steer.latest_event() == "ann listed 3 packages (3.75 lb): Liver #13–15"
  })
}

test "a batch with one bad weight adds nothing" {
  play(() => {
    steer = stocked()
    expect steer.ann.send(Server.packages.add(steer.id, "Liver", :bones, "1.1 125")) fails e
      and e.message.starts_with("“125” isn't a weight")
    expect steer.bo.send(Server.packages.list(steer.id)).size == 12
  })
}

test "only an organizer changes the list" {
  play(() => {
    steer = stocked()
    label = steer.item(1).label
    replies = [
      steer.bo.post_call(Server.packages.add(steer.id, "Liver", :bones, "1")),
      steer.bo.post_call(Server.packages.relabel(steer.id, 1, Edit.of(label, Label {
        ..label,
        class: :ground,
      }))),
      steer.bo.post_call(Server.packages.remove(steer.id, steer.items([1]))),
    ]
    expect replies.all(reply => reply.contains("Only an organizer can do that."))
  })
}

test "a package isn't removed from a screen that shows its old label" {
  play(() => {
    steer = stocked()
    seen = steer.items([1, 2])
    steer.reweigh(2, 1.75)
    expect steer.ann.send(Server.packages.remove(steer.id, seen)) fails e
      and e.message
        == "#2 has just been changed to Ribeye (1.75 lb of steak). Check it, and try again."
    expect steer.bo.send(Server.packages.list(steer.id)).size == 12
  })
}

import test_tabs { css, open_tab }
import server/private_rows { Private }
import server/saved_state
import server/scenarios { becomes_true, wait }
import ./account { join_by_form, joined, signed_in }
import ./fixtures { admit, lees, okafors, parks, set_shares, start_order }
import ./main { play }
import ./records { Order }

with scenarios

pub const dead_link =
  "That invitation has expired or been replaced. Ask the organizer for a new one."

test "someone with no account follows a link into their household" with test_tabs {
  play(() => {
    (ann, id) = start_order()
    desk = ann.open_tab("/orders/{id}/households")
    desk.click("Invite someone to Lees")
    desk.click("Copy the link")
    link = desk.copied() else panic("nothing was copied")

    phone = open_tab("/join#{link.cut_text("/join#").1 else ""}", browser: "phone")
    join_by_form(phone, "bo")
    expect phone.is_visible("You're invited to Fall steer")
    phone.click("Join Lees")
    expect phone.address() == "/orders/{id}"
    expect becomes_true(5s, () => desk.texts(css("[aria-label=Lees] .name")) == ["bo"])
  })
}

test "a link stops working when it's replaced" with test_tabs {
  play(() => {
    (ann, id) = start_order()
    code = ann.send(Server.invitations.create(id, lees.id))
    _ = ann.send(Server.invitations.create(id, lees.id))
    bo = joined("bo")
    expect bo.send(Server.invitations.accept(code)) fails e and e.message == dead_link
    expect bo.open_tab("/join#{code}").is_visible(dead_link)
  })
}

test "a link lasts for 14 days" {
  play(() => {
    (ann, id) = start_order()
    code = ann.send(Server.invitations.create(id, lees.id))
    wait(335h)
    joined("bo").send(Server.invitations.accept(code))
    wait(1h)
    expect joined("di").send(Server.invitations.accept(code)) fails e and e.message == dead_link
  })
}

test "a member can't invite anyone, or use a link to change households" {
  play(() => {
    (ann, id) = start_order()
    bo = admit(ann, id, lees, "bo")
    expect bo.send(Server.invitations.create(id, parks.id)) fails e and e.kind is :forbidden

    code = ann.send(Server.invitations.create(id, parks.id))
    expect bo.send(Server.invitations.accept(code)) fails e
      and e.message == "You're already in this order."
  })
}

test "a household's link ends when the household is removed" {
  play(() => {
    (ann, id) = start_order()
    code = ann.send(Server.invitations.create(id, parks.id))
    set_shares(ann, id, [okafors, lees])
    set_shares(ann, id, [okafors, lees, parks])
    expect joined("cy").send(Server.invitations.accept(code)) fails e and e.message == dead_link
  })
}

test "a link that an earlier release made, with no maker, works until it expires" {
  var db = State {}
  expires = Moment.epoch() + 1h
  db.orders.put("fall", Private("fall", Order { name: "Fall steer", households: [lees] }))
  db.invitations.put(("fall", lees.id), Invitation { code_hash: sha256.sha256("code"), expires })

  tx = saved_state.fake_tx("di", expires)
  expect access.invitation(db, tx.members, "code", expires - 1s).household == lees
  expect access.invitation(db, tx.members, "code", expires) fails e and e.message == dead_link
}

import calls { Seen }
import tasks
import test_tabs { css, open_tab }
import server/scenarios { TestClient, anonymous, checkpoint, kill, start, wait }
import ./account { joined, mailed_code, signed_in }
import ./fixtures { Steer, admit, house_b, house_c, in_thirds, pounds, set_organizer }
import ./invitations { dead_link }
import ./main { play }
import ./people
import ./requests { Question }
import ./reset
import ./roles { Role }
import ./trades

// Returns someone whom the admin has invited, and their account's id.
pub fn invited(name: Str, role: Role = :member) -> (TestClient, Text) {
  (admin, since) = (signed_in("admin"), checkpoint())
  admin.send(Server.people.invite(name, "{name}@example.com", role))
  anonymous().send(Server.reset.set_password(mailed_code(name, since), "a-password"))
  (signed_in(name), id_of(admin, name))
}

pub fn disable_or_enable(name: Str, is_disabled: Bool) {
  admin = signed_in("admin")
  admin.send(Server.people.set_disabled(id_of(admin, name), is_disabled))
}

fn id_of(staff: TestClient, name: Str) -> Text {
  everyone = staff.send(Server.people.list())
  copy (everyone.first_where(it => it.email == "{name}@example.com") else panic("not listed")).id
}

test "an admin invites someone as staff, demotes them, and disables them"
    with scenarios, test_tabs {
  play(() => {
    (office, since) = (signed_in("admin").open_tab("/account"), checkpoint())
    office.click("People")
    office.type("Their name", "ann")
    office.type("Their email", "ann@example.com")
    office.type("Their role", "staff")
    office.click("Invite")
    anonymous().send(Server.reset.set_password(mailed_code("ann", since), "a-password"))

    ann = signed_in("ann")
    expect ann.send(Server.people.list()).size == 2
    office.click("Make ann@example.com member")
    expect ann.send(Server.people.list()) fails e and e.kind is :forbidden
    office.click("Disable ann@example.com")
    expect ann.send(Server.people.list()) fails e and e.kind is :signed_out
  })
}

test "staff can't give a role, or change their equals or an admin" with scenarios {
  play(() => {
    ((ann, _), _) = (invited("ann", :staff), invited("bo", :staff))
    inviting = Server.people.invite("cy", "cy@example.com", :staff)
    expect ann.send(inviting) fails e and e.kind is :forbidden
    for person in ann.send(Server.people.list()) {
      expect ann.send(Server.people.set_disabled(person.id, true)) fails e and e.kind is :forbidden
    }
  })
}

test "an admin can disable another, even the first, but not themselves" with scenarios {
  play(() => {
    ((ann, ann_id), first) = (invited("ann", :admin), signed_in("admin"))
    ann.send(Server.people.set_disabled(id_of(ann, "admin"), true))
    expect first.send(Server.people.list()) fails e and e.kind is :signed_out
    expect ann.send(Server.people.set_disabled(ann_id, true)) fails e and e.kind is :forbidden
  })
}

// ## What a disabled account has left waiting

data Pending { steer: Steer, offer_id: Text, question: Question, code: Text }

// Bo is made an organizer. He offers C 4 lb of steak for 1 lb of ground beef, asks for #1, and
// makes a link for C.
fn left_by_bo() -> Pending {
  steer = in_thirds()
  Steer { id, ann, bo, .. } = steer
  set_organizer(ann, id, "bo", is_organizer: true)
  Pending {
    offer_id: steer.bo_offers(house_c, pounds(4, :steak), pounds(1, :ground)),
    question: steer.ask_for(bo, house_b, 1),
    code: bo.send(Server.invitations.create(id, house_c.id)),
    steer,
  }
}

const offer_refusal = "This was offered by bo, whose account is disabled."
const request_refusal = "This was asked for by bo, whose account is disabled."

test "a disabled account's offer waits until it's enabled" with scenarios {
  play(() => {
    Pending { steer, offer_id, .. } = left_by_bo()
    accepting = Server.trades.accept(steer.id, offer_id)
    disable_or_enable("bo", is_disabled: true)
    expect steer.cy.send(accepting) fails e and e.message == offer_refusal

    disable_or_enable("bo", is_disabled: false)
    steer.cy.send(accepting)
  })
}

test "an offer that's accepted just as its author is disabled is either made or refused"
    with scenarios {
  play(() => {
    Pending { steer, offer_id, .. } = left_by_bo()
    admin = signed_in("admin")
    bo_id = id_of(admin, "bo")
    simulate(only: [], () => {
      replies = tasks.map_index(2, i => if i == 0 {
        steer.cy.post_call(Server.trades.accept(steer.id, offer_id))
      } else {
        admin.post_call(Server.people.set_disabled(bo_id, true))
      })

      is_made = steer.cy.send(Server.trades.list(steer.id))[0].status == :accepted
      expect replies[1].status() == 200
      expect if is_made { replies[0].status() == 200 } else { replies[0].contains(offer_refusal) }
    })
  })
}

test "a disabled account's request waits until it's enabled" with scenarios {
  play(() => {
    Pending { steer, question, .. } = left_by_bo()
    approving = Server.requests.approve(steer.id, Seen.of(question))
    disable_or_enable("bo", is_disabled: true)
    expect steer.ann.send(approving) fails e and e.message == request_refusal

    disable_or_enable("bo", is_disabled: false)
    steer.ann.send(approving)
    expect steer.taken_numbers() == [1]
  })
}

test "a disabled account's link answers as an expired one, until it's enabled" with scenarios {
  play(() => {
    (Pending { steer, code, .. }, di) = (left_by_bo(), joined("di"))
    disable_or_enable("bo", is_disabled: true)
    kill()
    start([])
    expect di.send(Server.invitations.preview(code)) fails e
      and (e.kind is :not_found and e.message == dead_link)
    expect di.send(Server.invitations.accept(code)) fails e
      and (e.kind is :not_found and e.message == dead_link)

    // Another organizer's link still works.
    _ = admit(steer.ann, steer.id, house_b, "ed")

    disable_or_enable("bo", is_disabled: false)
    expect di.send(Server.invitations.preview(code)).household == "C"
    di.send(Server.invitations.accept(code))
  })
}

test "a disabled account's offer and request say why, and can be declined or withdrawn"
    with scenarios, test_tabs {
  play(() => {
    steer = left_by_bo().steer
    di = admit(steer.ann, steer.id, house_b, "di")
    (answers_offer, answers_request, button, outcome) = each(
      (copy steer.cy, copy steer.ann, "Decline", "Declined"),
      (copy di, copy di, "Withdraw", "Withdrawn"),
    )

    offers = answers_offer.open_tab("/orders/{steer.id}/trades")
    asked = answers_request.open_tab("/orders/{steer.id}/requests")
    disable_or_enable("bo", is_disabled: true)
    wait(5s)
    expect offers.texts(css(".proposal .alert")) == [offer_refusal]
    expect asked.texts(css(".proposal .alert")) == [request_refusal]
    if button == "Decline" {
      expect offers.is_disabled("Accept") and asked.is_disabled("Approve #1 Sirloin for B")
    }

    offers.click(button)
    asked.click("{button} #1 Sirloin for B")
    expect offers.texts(css(".settled .badge")) == [outcome.lower_ascii()]
    expect asked.texts(css(".settled .badge")) == [outcome]
  })
}

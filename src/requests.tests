import server/scenarios { TestClient }
import ./fixtures { Steer, lees, parks, stocked }
import ./main { play }
import ./records { Household }

with scenarios

// Returns the request as the organizer would now see it.
fn ask_for(steer: Steer, person: TestClient, household: Household, number: Int) -> Question {
  person.send(Server.requests.ask(steer.id, household.id, steer.item(number), ""))
  copy steer.ann.send(Server.requests.list(steer.id))[0].question
}

fn statuses(steer: Steer) -> List<RequestStatus> {
  steer.ann.send(Server.requests.list(steer.id)).map(request => request.status)
}

test "approving gives the package to one household, and ends the other's request for it" {
  play(() => {
    steer = stocked()
    (bos, cys) = (ask_for(steer, steer.bo, lees, 4), ask_for(steer, steer.cy, parks, 4))
    expect steer.taken_numbers() == []

    steer.ann.send(Server.requests.approve(steer.id, Seen.of(bos)))
    expect steer.latest_event()
      == "ann approved #4 Porterhouse (3.50 lb) for Lees, 1.50 lb over their share"
    expect steer.taken_numbers() == [4] and statuses(steer) == [:lapsed, :approved]
    expect steer.ann.send(Server.requests.approve(steer.id, Seen.of(cys))) fails e
      and e.message == "#4 Porterhouse has since been taken, changed or removed."
  })
}

test "a household that's over in steak can take no more of it, but still gets its ground beef" {
  play(() => {
    steer = stocked()
    steer.ann.send(Server.requests.approve(steer.id, Seen.of(ask_for(steer, steer.bo, lees, 4))))
    expect steer.take_for(steer.bo, lees, [1]) fails e and e.message.contains("2.50 lb over")
    _ = steer.take_for(steer.bo, lees, [7])
  })
}

test "an organizer doesn't approve a larger excess than the one they were shown" {
  play(() => {
    steer = stocked()
    seen = ask_for(steer, steer.bo, lees, 4)
    _ = steer.take_for(steer.bo, lees, [3])
    expect steer.ann.send(Server.requests.approve(steer.id, Seen.of(seen))) fails e
      and e.code == "changed_elsewhere"
  })
}

test "a member can't answer a request, ask twice, or act for another household" {
  play(() => {
    steer = stocked()
    question = ask_for(steer, steer.bo, lees, 4)
    expect ask_for(steer, steer.bo, lees, 4) fails e and e.message.contains("already a request")

    replies = [
      steer.bo.post_call(Server.requests.approve(steer.id, Seen.of(question))),
      steer.cy.post_call(Server.requests.decline(steer.id, question.id)),
      steer.cy.post_call(Server.requests.withdraw(steer.id, question.id)),
      steer.cy.post_call(Server.requests.ask(steer.id, lees.id, steer.item(5), "")),
    ]
    expect replies.all(reply => reply.status() == 403)
  })
}

test "a request that has been withdrawn can't be approved" {
  play(() => {
    steer = stocked()
    question = ask_for(steer, steer.bo, lees, 4)
    steer.bo.send(Server.requests.withdraw(steer.id, question.id))
    expect steer.ann.send(Server.requests.approve(steer.id, Seen.of(question))) fails e
      and e.message == "That request has already been withdrawn."
  })
}

test "a request lapses when its package is taken, corrected or removed" {
  play(() => {
    steer = stocked()
    for number in 3..=6 { _ = ask_for(steer, steer.bo, lees, number) }
    _ = steer.take_for(steer.cy, parks, [3])
    steer.reweigh(4, 3)
    steer.ann.send(Server.packages.remove(steer.id, steer.items([5])))
    expect statuses(steer) == [:waiting, :lapsed, :lapsed, :lapsed]
  })
}

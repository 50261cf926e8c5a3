// fixtures.tests has the packages and the shares.
import calls { Seen }
import test_tabs { css }
import server/scenarios { becomes_true }
import ../share/beef { Item, Label, Portion }
import ../share/weights { Pounds }
import ./fixtures { Steer, admit, lees, okafors, parks, set_shares, start_order, stocked }
import ./main { play }
import ./packages
import ./records { Household }
import ./requests
import ./takes { Receipt }
import ./trades

with scenarios

test "a household sees what it has left in each class, and how many packages would fit"
    with test_tabs {
  play(() => {
    steer = stocked()
    _ = steer.take_for(steer.ann, okafors, [1, 5])
    _ = steer.take_for(steer.cy, parks, [7])

    tab = steer.ann.open_tab("/orders/{steer.id}")
    expect tab.is_visible("9.51 lb left")
      and tab.is_visible("You've taken 3.50 lb of your 13.01 lb.")
    expect tab.texts(css(".balance h2")) == ["Steak", "Roast", "Ground"]
    expect tab.texts(css(".balance .figure")) == ["3.00 lb left", "0.51 lb left", "6.00 lb left"]
    expect tab.texts(css(".beef-roast .sums")) == ["Share 3.01 lb Taken 2.50 lb"]
    expect tab.attribute(css(".beef-steak .gauge div"), "style")?.contains("75%") == true
    expect tab.texts(css(".fitting")) == ["2 to choose from", "Nothing fits", "5 to choose from"]

    // Three quarters of the steak's 76 units are filled, and all 140 of the ground beef's.
    levels =
      ["steak", "ground", "ribs"].map(name => tab.attribute(css(".beef-{name} .level"), "height"))
    expect levels == ["57", "140", "0"]

    cys_tab = steer.cy.open_tab("/orders/{steer.id}")
    expect cys_tab.texts(css(".balance .figure"))
      == ["2.00 lb left", "1.50 lb left", "1.00 lb left"]
    expect cys_tab.texts(css(".beef-steak .fitting")) == ["2 to choose from"]
  })
}

test "everyone's balances follow a change of shares, which can leave a household over"
    with test_tabs {
  play(() => {
    steer = stocked()
    _ = steer.take_for(steer.bo, lees, [3])
    tab = steer.bo.open_tab("/orders/{steer.id}")

    set_shares(steer.ann, steer.id, [Household { ..okafors, parts: 6 }, lees, parks])
    expect becomes_true(5s, () => tab.texts(css(".beef-steak .figure")) == ["1.00 lb over"])
    expect tab.texts(css(".standings tbody tr")) == [
      "Okafors 6.00 lb 4.51 lb 9.00 lb 19.51 lb",
      "Lees 1.00 lb over 0.75 lb 1.50 lb 1.25 lb",
      "Parks 1.00 lb 0.75 lb 1.50 lb 3.25 lb",
    ]
  })
}

test "before any packages are listed, each person is told what comes next" with test_tabs {
  play(() => {
    (ann, id) = start_order()
    expect ann.open_tab("/orders/{id}").is_visible("list the packages")
    expect admit(ann, id, lees, "bo")
      .open_tab("/orders/{id}")
      .has_text(css(".empty"), "once the organizer has listed")
  })
}

// ## Against a tally

type Who = Int where 0 <= it <= 2
type Number = Int where 1 <= it <= 12
type Hundredths = Int where 1 <= it <= 400

// A trade is of steak for ground beef, with the next household round the table.
type Step =
  | take_out(who: Who, number: Number)
  | approve(who: Who, number: Number)
  | put_back(number: Number)
  | trade(who: Who, steak: Hundredths, ground: Hundredths)

// This is kept as it would be on the freezer's door, and shares no code with the ledger.
data Tally { labels: List<Label>, left: Map<(Int, Class), Int>, takers: Map<Int, Int> = Map() }

fn Tally.new(labels: List<Label>) -> Tally {
  var left = Map<(Int, Class), Int>()
  for (class, shares) in [
    (Class.steak, [400, 200, 200]),
    (Class.roast, [301, 150, 150]),
    (Class.ground, [600, 300, 300]),
  ] {
    for who, share in shares { left[(who, class)] = share }
  }

  Tally { labels, left }
}

fn Tally.has(self, who: Int, class: Class) -> Int { @left.get((who, class)) else 0 }

fn Tally.add(edit self, who: Int, class: Class, amount: Int) {
  @left.get_or_insert((who, class), 0) += amount
}

// Returns whether the step is allowed.
fn Tally.apply(edit self, step: Step) -> Bool {
  match step {
    :take_out(who, number) | :approve(who, number) => {
      Label { class, weight, .. } = @labels[number - 1]
      is_over = weight.units > @has(who, class)
      if @takers.has(number) or (is_over and step is :take_out(_, _)) { return false }
      @takers[number] = who
      @add(who, class, -weight.units)
    }
    :put_back(number) => {
      who = @takers.swap_remove(number) else return false
      @add(who, @labels[number - 1].class, @labels[number - 1].weight.units)
    }
    :trade(who, steak, ground) => {
      other = (who + 1) % 3
      if steak > @has(who, :steak) or ground > @has(other, :ground) { return false }
      @add(who, :steak, -steak)
      @add(other, :steak, steak)
      @add(other, :ground, -ground)
      @add(who, :ground, ground)
    }
  }

  true
}

fn perform(steer: Steer, items: [Item], step: Step) {
  Steer { id, ann, bo, cy } = steer
  (people, homes) = ([copy ann, copy bo, copy cy], [okafors.id, lees.id, parks.id])
  match step {
    :take_out(who, number) =>
      _ = people[who].send(Server.takes.take_out(id, homes[who], [items[number - 1]]))
    :approve(who, number) => {
      people[who].send(Server.requests.ask(id, homes[who], items[number - 1], ""))
      ann.send(Server.requests.approve(id, Seen.of(ann.send(Server.requests.list(id))[0].question)))
    }
    :put_back(number) => {
      taken = ann.send(Server.takes.list(id)).first_where(it => it.item.number == number)
      ann.send(Server.takes.put_back(id, [Receipt { number, at: taken?.at else Moment.epoch() }]))
    }
    :trade(who, steak, ground) => {
      gives = Portion { class: :steak, weight: Pounds.units(steak) }
      gets = Portion { class: :ground, weight: Pounds.units(ground) }
      people[who].send(Server.trades.offer(id, homes[(who + 1) % 3], gives, gets, ""))
      people[(who + 1) % 3].send(Server.trades.accept(id, ann.send(Server.trades.list(id))[0].id))
    }
  }
}

test "the server allows just what the tally does, and ends with the same balances" (
  steps: [Step; 14],
) {
  set_time_limit(5m)
  play(() => {
    steer = stocked()
    items = steer.ann.send(Server.packages.list(steer.id))
    var tally = Tally(items.map(item => item.label))
    for step in steps {
      expect tally.apply(step) != (perform(steer, items, step) fails _)
    }

    for who, standing in steer.ann.send(Server.balances.everyone(steer.id)) {
      expect standing.balances.all(it => it.left().units == tally.has(who, it.class))
    }
  })
}

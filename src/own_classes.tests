// fixtures.tests has the packages and the shares.
import calls { Edit }
import tasks
import test_tabs { BrowserTab, css }
import server/scenarios { kill, start, wait }
import ../share/beef { Class, Label, Portion, TradedWeight }
import ./fixtures {
  Steer, house_a, house_b, house_c, open_on_phone, pounds, prime, with_prized_cuts,
}
import ./main { play }
import ./takes { Receipt }
import ./trades
import ./balances
import ./packages
import ./requests
import ./orders

with scenarios

fn total_left(steer: Steer, position: Int) -> Pounds {
  steer.ann.send(Server.balances.everyone(steer.id))[position].balances.sum(it => it.left())
}

fn weights_of(figures: [Figures]) -> List<(StandardClass?, List<Pounds>)> {
  figures.map(it => (it.class, it.left.map(left => left.weight)))
}

test "a class has shares of its own, which takes and requests go by" {
  play(() => {
    steer = with_prized_cuts()
    class = steer.add_class(prime)
    expect steer.latest_event() == "ann added the class Prime, for “Ribeye”, “Filet”"
    expect steer.left_in(class) == [3, 3, 3]
    expect steer.left_in(:steak) == [6, 6, 6] and steer.left_in(:ground) == [6, 6, 6]

    _ = steer.take_for(steer.bo, house_b, [1, 4])
    expect steer.take_for(steer.bo, house_b, [5]) fails e
      and e.message.starts_with("That would put B 1.00 lb over in Prime.")
    _ = steer.take_for(steer.bo, house_b, [7])

    steer.approve(steer.ask_for(steer.bo, house_b, 5))
    expect steer.left_in(class) == [3, -1, 3] and total_left(steer, 1) == 9
  })
}

test "takes stand, and saving is refused if the figures have changed since they were shown" {
  play(() => {
    steer = with_prized_cuts()
    Steer { id, ann, cy, .. } = steer
    receipts = steer.take_for(ann, house_a, [1, 2, 3])
    shown = ann.send(Server.own_classes.preview(id, :add(prime)))
    expect weights_of(shown) == [(:steak, [6, 6, 6]), (none, [-3, 3, 3])]

    _ = steer.take_for(cy, house_c, [4])
    expect ann.send(Server.own_classes.save(id, :add(prime), Seen.of(shown))) fails e
      and e.message.starts_with("The figures have changed.")
    expect ann.send(Server.orders.summary(id)).classes.own.is_empty()
    again = ann.send(Server.own_classes.preview(id, :add(prime)))
    expect weights_of(again) == [(:steak, [6, 6, 6]), (none, [-3, 3, 2])]

    // Neither of these changes a figure that she was shown.
    _ = steer.take_for(cy, house_c, [16])
    _ = steer.add_class(Definition { name: "Odd bits", cuts: ["Tongue"] })
    ann.send(Server.own_classes.save(id, :add(prime), Seen.of(again)))
    expect steer.taken_numbers() == [1, 2, 3, 4, 16] and total_left(steer, 0) == 9

    ann.send(Server.takes.put_back(id, [receipts[2]]))
    expect steer.left_in(:own(steer.own_class("Prime").id)) == [-1, 3, 2]
  })
}

test "a package that's listed or corrected later counts by its cut" {
  play(() => {
    steer = with_prized_cuts()
    class = steer.add_class(prime)
    steer.list("ribeye", :roast, "3")
    expect steer.left_in(class) == [4, 4, 4] and steer.left_in(:roast) == [0, 0, 0]

    steer.correct(7, cut: "Filet")
    expect steer.latest_event()
      == "ann changed #7 from Round steak (2.00 lb of steak) to Filet (2.00 lb of Prime, listed as steak)"
    expect steer.left_in(class) == [4.67, 4.67, 4.66]
    expect steer.left_in(:steak) == [5.34, 5.33, 5.33]

    before = steer.ann.send(Server.balances.everyone(steer.id))
    steer.correct(8, cut: "Ribeye cap")
    expect steer.ann.send(Server.balances.everyone(steer.id)) == before

    removal = ClassChange.remove(steer.own_class("Prime"))
    expect weights_of(steer.ann.send(Server.own_classes.preview(steer.id, removal)))
      == [(:steak, [9, 9, 9]), (:roast, [1, 1, 1]), (none, [0, 0, 0])]
    steer.change_classes(removal)
    expect steer.latest_event() == "ann removed the class Prime"
    expect steer.left_in(:steak) == [9, 9, 9] and steer.left_in(:roast) == [1, 1, 1]
    expect steer.change_classes(removal) fails e and e.message == "Prime has been removed."
  })
}

test "a member can see a class's cuts, but can't add, change or remove one" {
  play(() => {
    steer = with_prized_cuts()
    _ = steer.add_class(prime)
    expect steer.bo.send(Server.orders.summary(steer.id)).classes.own[0].cuts == ["Ribeye", "Filet"]

    other = Definition { name: "Odd bits", cuts: ["Tongue"] }
    was = steer.own_class("Prime")
    changes: List<ClassChange> = [:add(other), :update(was, other), :remove(was)]
    for change in changes {
      seen = Seen.of(steer.ann.send(Server.own_classes.preview(steer.id, change)))
      expect steer.bo.send(Server.own_classes.save(steer.id, change, seen)) fails e
        and e.kind is :forbidden
      expect steer.bo.send(Server.own_classes.preview(steer.id, change)) fails e
        and e.kind is :forbidden
    }
  })
}

fn numbered_cuts(count: Int) -> List<Text> { List.filled_by(count, at => "Cut {at}") }

test "a class needs a name and cuts that no other has" {
  (name, cuts, refusal) = each<(Text, List<Text>, Text)>(
    (" prime", ["Tongue"], "There's already a class called Prime."),
    ("STEAK", ["Tongue"], "There's already a class called Steak."),
    ("Ground Beef", ["Tongue"], "There's already a class called ground beef."),
    (" \u{a0}", ["Tongue"], "Enter a name of up to 20 characters."),
    ("é".repeat(21), ["Tongue"], "Enter a name of up to 20 characters."),
    ("Odd bits", [], "Choose from 1 to 20 cuts."),
    ("Odd bits", numbered_cuts(21), "Choose from 1 to 20 cuts."),
    ("Odd bits", ["Tongue", " "], "Name each cut, in up to 40 characters."),
    ("Odd bits", ["Tongue", "FILET "], "FILET is already in Prime."),
  )

  play(() => {
    steer = with_prized_cuts()
    _ = steer.add_class(prime)
    _ = steer.add_class(Definition { name: "Offal", cuts: ["Liver"] })
    typed = Definition { name, cuts }
    changes: List<ClassChange> = [:add(typed), :update(steer.own_class("Offal"), typed)]
    for change in changes {
      expect steer.ann.send(Server.own_classes.save(steer.id, change, Seen.of([]))) fails e
        and e.message == refusal
    }
  })
}

test "an order has up to ten classes of its own, each with a color and up to 20 different cuts" {
  play(() => {
    steer = with_prized_cuts()
    steer.change_classes(:add(Definition {
      name: " {"é".repeat(20)} ",
      cuts: numbered_cuts(20) + [" CUT 0"],
    }))

    expect steer.own_class("é".repeat(20)).cuts.map(it => Text(it)) == numbered_cuts(20)

    for n in 2..=10 {
      _ = steer.add_class(Definition { name: "Class {n}", cuts: ["Other {n}"] })
    }

    expect Set.of(
      steer.ann.send(Server.orders.summary(steer.id)).classes.own.map(it => it.color)
    ).size == 10
    expect steer.add_class(prime) fails e
      and e.message == "An order can have up to 10 classes of its own."
  })
}

test "a dropped cut counts where it's listed again, and a new name changes no figure" {
  play(() => {
    steer = with_prized_cuts()
    class = steer.add_class(prime)
    renaming = ClassChange.update(steer.own_class("Prime"), Definition { ..prime, name: "PRIME" })
    expect steer.ann.send(Server.own_classes.preview(steer.id, renaming)).is_empty()
    steer.change_classes(renaming)
    expect steer.latest_event() == "ann renamed the class Prime to PRIME"
    expect steer.change_classes(renaming) fails e
      and e.message.starts_with("Prime has just been changed.")

    best = Definition { name: "Best", cuts: ["Ribeye"] }
    for name in ["PRIME", "Best"] { steer.change_classes(:update(steer.own_class(name), best)) }
    expect steer.latest_event()
      == "ann renamed the class PRIME to Best, and changed the cuts of Best from “Ribeye”, “Filet” to “Ribeye”"
    expect steer.left_in(class) == [2, 2, 2] and steer.left_in(:steak) == [7, 7, 7]
  })
}

test "of three classes that are added for one cut at once, one is saved" {
  play(() => {
    steer = with_prized_cuts()
    seen = Seen.of(steer.ann.send(Server.own_classes.preview(steer.id, :add(prime))))
    simulate(only: [], () => {
      replies = tasks.map_index(3, i => {
        change = ClassChange.add(Definition { ..prime, name: "Prime {i}" })
        steer.ann.post_call(Server.own_classes.save(steer.id, change, seen))
      })

      expect replies.count(reply => reply.status() == 200) == 1
      expect replies.count(reply => reply.contains("Ribeye is already in Prime")) == 2
    })
  })
}

// ## Trades

const odd_bits = Definition { name: "Odd bits", cuts: ["Tongue"] }

test "no change leaves a household owed less than nothing" {
  play(() => {
    steer = with_prized_cuts()
    steer.bo_trades_with_cy(pounds(6.01, :steak), pounds(1, :ground))
    refusal =
      "B would be owed 0.01 lb less than nothing in steak, because of what they've traded away."
    expect steer.add_class(prime) fails e and e.message == refusal
    expect steer.ann.send(Server.own_classes.save(steer.id, :add(prime), Seen.of([]))) fails e
      and e.message == refusal
  })
}

test "an agreed trade stands in the classes that it names" {
  play(() => {
    steer = with_prized_cuts()
    steer.bo_trades_with_cy(pounds(6, :steak), pounds(1, :ground))
    expect steer.left_in(steer.add_class(prime)) == [3, 3, 3]
    expect steer.left_in(:steak) == [6, 0, 12]
  })
}

test "a household that's already owed less than nothing stops only a change that makes it worse" {
  play(() => {
    steer = with_prized_cuts()
    steer.bo_trades_with_cy(pounds(9, :steak), pounds(1, :ground))
    steer.ann.send(Server.packages.remove(steer.id, steer.items([13, 14, 15])))
    expect steer.left_in(:steak) == [7, -2, 16]
    expect steer.add_class(prime) fails e and e.message.starts_with("B would be owed 5.00 lb less")

    steer.list("Tongue", :bones, "3")
    expect steer.left_in(steer.add_class(odd_bits)) == [1, 1, 1]
  })
}

test "a request goes on waiting, and an offer ends only if packages move in one of its classes" {
  play(() => {
    steer = with_prized_cuts()
    Steer { id, bo, cy, .. } = steer
    _ = steer.ann.send(Server.packages.add(id, "Shank", :stew, "3"))
    _ = steer.take_for(bo, house_b, [1])
    _ = steer.ask_for(bo, house_b, 2)
    giving = steer.bo_offers(house_c, pounds(1, :steak), pounds(1, :ground))
    getting = steer.bo_offers(house_c, pounds(1, :ground), pounds(1, :steak))
    unrelated = steer.bo_offers(house_c, pounds(1, :stew), pounds(1, :ground))
    _ = steer.add_class(odd_bits)
    expect steer.trade(giving).problem is none

    class = steer.add_class(prime)
    request = copy bo.send(Server.requests.list(id))[0]
    expect request.status == :waiting
    expect request.question.class == class and request.question.excess.in_class == 1

    // Putting the packages back where they were doesn't revive it.
    steer.change_classes(:remove(steer.own_class("Prime")))
    steer.change_classes(:remove(steer.own_class("Odd bits")))
    for offer in [copy giving, copy getting] {
      problem = steer.trade(offer).problem else ""
      expect problem.ends_with("so it no longer means what it did.")
      expect cy.send(Server.trades.accept(id, offer)) fails e and e.message == problem
    }

    cy.send(Server.trades.decline(id, giving))
    bo.send(Server.trades.withdraw(id, getting))
    cy.send(Server.trades.accept(id, unrelated))
    steer.bo_trades_with_cy(pounds(1, :steak), pounds(1, :ground))
  })
}

test "an offer ends when taken packages move, even if no figure changes" {
  play(() => {
    steer = with_prized_cuts()
    steer.list("Flank", :steak, "1")
    steer.list("Skirt", :steak, "1")
    _ = steer.take_for(steer.ann, house_a, [34, 35])
    _ = steer.add_class(Definition { name: "Thin", cuts: ["Flank"] })
    offer = steer.bo_offers(house_c, pounds(1, :steak), pounds(1, :ground))

    swap = ClassChange.update(steer.own_class("Thin"), Definition { name: "Thin", cuts: ["Skirt"] })
    expect steer.ann.send(Server.own_classes.preview(steer.id, swap)).is_empty()
    steer.change_classes(swap)
    expect steer.trade(offer).problem is not none
  })
}

test "listing, correcting and removing packages doesn't end an offer" {
  play(() => {
    steer = with_prized_cuts()
    offer = steer.bo_offers(house_c, pounds(1, steer.add_class(prime)), pounds(1, :steak))
    steer.list("Filet", :steak, "1")
    steer.correct(7, cut: "Filet")
    steer.ann.send(Server.packages.remove(steer.id, steer.items([1])))
    steer.cy.send(Server.trades.accept(steer.id, offer))
  })
}

test "of a change of classes and the acceptance of an offer that it would end, one goes through" {
  play(() => {
    steer = with_prized_cuts()
    offer = steer.bo_offers(house_c, pounds(1, :steak), pounds(1, :ground))
    seen = Seen.of(steer.ann.send(Server.own_classes.preview(steer.id, :add(prime))))
    simulate(only: [], () => {
      replies = tasks.map_index(2, i => if i == 0 {
        steer.ann.post_call(Server.own_classes.save(steer.id, :add(prime), seen))
      } else {
        steer.cy.post_call(Server.trades.accept(steer.id, offer))
      })

      expect replies.count(reply => reply.status() == 200) == 1
      expect replies.count(
        reply => reply.contains("have changed") or reply.contains("no longer means")
      ) == 1
    })
  })
}

test "a class that a trade names can be renamed and changed, but not removed" {
  play(() => {
    steer = with_prized_cuts()
    class = steer.add_class(prime)
    offer = steer.bo_offers(house_c, pounds(1, class), pounds(3, :ground))
    refusal = "can't be removed while an open offer or an agreed trade names it."
    expect steer.change_classes(:remove(steer.own_class("Prime"))) fails e
      and e.message == "Prime {refusal}"

    steer.change_classes(:update(steer.own_class("Prime"), Definition { ..prime, name: "Best" }))
    expect steer.cy.send(Server.activity.newest(steer.id, none)).events[1].text
      == "offered a trade of 1.00 lb of Prime from B for 3.00 lb of ground beef from C"
    steer.cy.send(Server.trades.accept(steer.id, offer))
    expect steer.latest_event().starts_with("cy accepted a trade of 1.00 lb of Best from B")
    expect steer.change_classes(:remove(steer.own_class("Best"))) fails e
      and e.message == "Best {refusal}"

    steer.change_classes(:update(steer.own_class("Best"), Definition {
      name: "Best",
      cuts: ["Ribeye"],
    }))

    expect steer.left_in(class) == [2, 1, 3] and steer.left_in(:steak) == [7, 7, 7]

    emptied = Definition { name: "Best", cuts: ["Tongue"] }
    expect steer.change_classes(:update(steer.own_class("Best"), emptied)) fails e
      and e.message.starts_with("B would be owed 1.00 lb less than nothing in Best")
  })
}

test "a declined offer keeps the name of a class that's removed, which can't be offered again"
    with test_tabs {
  play(() => {
    steer = with_prized_cuts()
    gives = pounds(1, steer.add_class(prime))
    steer.cy.send(
      Server.trades.decline(steer.id, steer.bo_offers(house_c, gives, pounds(3, :ground)))
    )
    steer.change_classes(:remove(steer.own_class("Prime")))
    _ = steer.add_class(odd_bits)
    kill()
    start([])
    expect steer.cy.open_tab("/orders/{steer.id}/trades")
      .has_text(css(".settled"), "1.00 lb of Prime for 3.00 lb of ground beef")
    expect steer.bo_offers(house_c, gives, pounds(3, :ground)) fails e
      and e.message == "That class is no longer in this order."
  })
}

// ## The page

fn fill_in(tab: BrowserTab, name: Str, cuts: [Str]) {
  tab.type("Name of the class", name)
  for cut in cuts {
    tab.type("Cuts", cut)
    tab.press_in("Cuts", "enter")
  }

  tab.click("See the figures")
}

test "an organizer sees the figures before saving, and again if they change" with test_tabs {
  play(() => {
    steer = with_prized_cuts()
    _ = steer.take_for(steer.ann, house_a, [1, 2, 3])
    tab = steer.ann.open_tab("/orders/{steer.id}")
    tab.click("Classes")
    tab.click("Add a class")
    fill_in(tab, "Prime", ["Ribeye", "Filet"])
    expect tab.texts(css(".figures thead tr")) == ["Household Steak Prime"]
    expect tab.texts(css(".figures tbody tr"))
      == ["A 6.00 lb 3.00 lb over", "B 6.00 lb 3.00 lb", "C 6.00 lb 3.00 lb"]
    expect tab.texts(css(".figures .danger")) == ["3.00 lb over"]

    // She's stopped once, whether or not the new figures have reached her screen.
    is_behind = each(false, true)
    if is_behind { tab.set_network(:offline) }
    _ = steer.take_for(steer.cy, house_c, [4])
    wait(3s)
    expect tab.has_text(css(".figures"), "2.00 lb") != is_behind
    tab.set_network(:ok)
    tab.click("Save")
    expect steer.latest_event().starts_with("cy took #4")
    expect tab.count(css(".form-error")) == 1
    expect tab.texts(css(".figures tbody tr"))[2] == "C 6.00 lb 2.00 lb"

    wait(1s)
    tab.click("Save")
    expect steer.latest_event() == "ann added the class Prime, for “Ribeye”, “Filet”"
    expect tab.count(css("dialog[open]")) == 0 and tab.texts(css(".cuts li")) == ["Ribeye", "Filet"]
  })
}

test "a comma is part of a cut's name, whether it's typed or pasted" with test_tabs {
  play(() => {
    steer = with_prized_cuts(ribeye: "Ribeye, bone-in")
    tab = steer.ann.open_tab("/orders/{steer.id}/classes")
    tab.click("Add a class")
    tab.type("Cuts", "Filet")
    tab.press("enter")
    if each(false, true) {
      tab.paste("Cuts", "Ribeye, bone-in")
    } else {
      tab.type("Cuts", "Ribeye, bone-in")
    }

    tab.press("enter")
    expect tab.texts(css(".chip")) == ["Filet ×", "Ribeye, bone-in ×"]
    fill_in(tab, "Prime", [])
    expect tab.is_visible("Prime will be for “Filet”, “Ribeye, bone-in”.")
    tab.click("Save")
    expect steer.latest_event() == "ann added the class Prime, for “Filet”, “Ribeye, bone-in”"
    expect steer.left_in(:own(steer.own_class("Prime").id)) == [3, 3, 3]
    expect steer.left_in(:steak) == [6, 6, 6]

    _ = steer.take_for(steer.bo, house_b, [1])
    expect steer.take_for(steer.bo, house_b, [2]) fails e
      and e.message.starts_with("That would put B 1.00 lb over in Prime.")
  })
}

// What a reader sees between each pair of quotation marks.
fn quoted_in(line: Str) -> List<Text> {
  line.split_text("“").list()[1..].map(part => Text(part.cut_text("”").0))
}

type Entry = typed_and_entered | pasted_and_entered | typed_and_left

test "any punctuation is saved as it was entered, and a reader can tell where each cut ends"
    with test_tabs {
  set_time_limit(3m)
  play(() => {
    steer = with_prized_cuts()
    cuts: List<Text> = [
      "Ribeye, bone-in",
      "Chuck; blade",
      `T-bone, 1" thick`,
      `"Denver"`,
      "Flank”, “Skirt",
      ",a,b,",
      `!#$%&'()*+-./:<=>?@[\]^_{|}~`,
    ]

    entry = each(Entry.all)
    tab = steer.ann.open_tab("/orders/{steer.id}/classes")
    tab.click("Add a class")
    for cut in cuts {
      if entry == :pasted_and_entered { tab.paste("Cuts", cut) } else { tab.type("Cuts", cut) }
      tab.press(if entry == :typed_and_left { "tab" } else { "enter" })
    }

    fill_in(tab, "Prime", [])
    confirmation = copy tab.texts(css("dialog[open] p"))[0]
    tab.click("Save")
    expect steer.own_class("Prime").cuts.map(it => Text(it)) == cuts

    // Quotation marks inside a name are shown straight.
    shown = cuts.map(cut => cut.replace("“", `"`).replace("”", `"`))
    expect quoted_in(confirmation) == shown and quoted_in(steer.latest_event()) == shown

    steer.change_classes(:update(steer.own_class("Prime"), Definition { ..prime, cuts: ["a, b"] }))
    expect quoted_in(steer.latest_event()) == shown + ["a, b"]

    steer.rename("Filet", "Ready to cook, on skewers")
    expect quoted_in(steer.latest_event()) == ["Filet", "Ready to cook, on skewers"]
  })
}

test "a cut that's still in the field counts when the figures are asked for" with test_tabs {
  play(() => {
    steer = with_prized_cuts()
    tab = open_on_phone(steer.ann, "/orders/{steer.id}/classes")
    tab.click("Add a class")
    tab.type("Name of the class", "Prime")
    cut = "Ribeye steak with the bone left in it"
    tab.type("Cuts", cut)
    if each(false, true) {
      tab.tap("See the figures")
    } else {
      tab.point_at("See the figures", 40.0, 3.0)
      tab.pointer_down()
      wait(120ms)
      tab.pointer_up()
    }

    tab.click("Save")
    expect steer.own_class("Prime").cuts == [cut]
  })
}

test "a class's form drops a cut at Backspace, and doesn't add one that it has" with test_tabs {
  play(() => {
    steer = with_prized_cuts()
    class = steer.add_class(prime)
    tab = steer.ann.open_tab("/orders/{steer.id}/classes")
    tab.click("Change Prime")
    tab.press_in("Cuts", "backspace")
    tab.type("Cuts", "ribeye")
    tab.press("tab")
    expect tab.texts(css(".chip")) == ["Ribeye ×"] and tab.value("Cuts") == ""

    tab.type("Cuts", "Round  steak")
    tab.click("See the figures")
    expect tab.is_visible("Prime will be for “Ribeye”, “Round steak”.")
    tab.click("Save")
    expect steer.left_in(class) == [8, 8, 8] and steer.left_in(:steak) == [1, 1, 1]
  })
}

test "the form suggests the order's cuts, taken or not, and says what's wrong" with test_tabs {
  play(() => {
    steer = with_prized_cuts()
    _ = steer.take_for(steer.ann, house_a, [1, 2, 3])
    steer.list("round steak ", :steak, "1")
    _ = steer.add_class(Definition { name: "Tender", cuts: ["filet"] })
    tab = steer.ann.open_tab("/orders/{steer.id}/classes")
    tab.click("Add a class")
    tab.type("Cuts", "r")
    expect tab.texts(css("[role=option]"))
      == ["r Not listed yet", "Ground beef", "Ribeye", "round steak"]
    tab.click(css("[role=option]", text: "Ribeye"))

    fill_in(tab, "STEAK", ["Tongue"])
    expect tab.texts(css(".field-error")) == ["There's already a class called Steak."]
    fill_in(tab, "Prime", [])
    tab.click("Back")
    fill_in(tab, "Prime", ["FILET"])
    expect tab.texts(css(".field-error")) == ["FILET is already in Tender."]

    // What's typed is kept, though a cut that's listed has it.
    fill_in(tab, "Prime", ["Round"])
    expect tab.texts(css(".chip")) == ["Ribeye ×", "Tongue ×", "FILET ×", "Round ×"]
  })
}

test "an organizer renames a class and removes it, while a member only sees it" with test_tabs {
  play(() => {
    steer = with_prized_cuts()
    offer = steer.bo_offers(house_c, pounds(1, steer.add_class(prime)), pounds(3, :ground))
    members_tab = steer.bo.open_tab("/orders/{steer.id}/classes")
    expect members_tab.texts(css(".own-class")) == ["Prime Ribeye Filet"]
    expect not members_tab.is_visible("Add a class")

    tab = steer.ann.open_tab("/orders/{steer.id}/classes")
    tab.click("Change Prime")
    fill_in(tab, "Best", [])
    expect tab.is_visible("No household's figures will change.")
    tab.click("Save")
    expect steer.cy.open_tab("/orders/{steer.id}/trades").texts(css(".trade-side .class-name"))
      == ["Best", "Ground"]

    tab.click("Remove Best")
    expect tab.is_visible("Best can't be removed while an open offer or an agreed trade names it.")
    tab.click("Back")
    steer.bo.send(Server.trades.withdraw(steer.id, offer))
    tab.click("Remove Best")
    expect tab.texts(css(".figures tbody tr"))[0] == "A 9.00 lb 0.00 lb"
    tab.click("Remove the class")
    expect tab.count(css("dialog[open]")) == 0 and tab.count(css(".own-class")) == 0
  })
}

test "the forms for listing and correcting say where a package will count" with test_tabs {
  play(() => {
    steer = with_prized_cuts()
    class = steer.add_class(prime)
    tab = steer.ann.open_tab("/orders/{steer.id}/freezer")
    tab.click("Add packages")
    tab.type("Listed under", "roast")
    for (cut, title) in [("Ribeye cap", "Roast"), (" ribeye", "Prime")] {
      tab.type("Cut", cut)
      expect tab.texts(css(".counts-in")) == ["It will count in {title}"]
    }

    tab.type("Weight of each, in pounds", "3")
    tab.click("Add")
    tab.click("Done")
    expect steer.item(34).label.class == :roast and steer.left_in(class) == [4, 4, 4]

    tab.click("Manage #7 Round steak")
    tab.click("Correct the label")
    expect tab.texts(css(".counts-in")) == ["It will count in Steak"]
    tab.type("Name of the cut", "Filet")
    expect tab.texts(css(".counts-in")) == ["It will count in Prime"]
  })
}

test "a class has its card, column and filter, and the freezer goes by its share" with test_tabs {
  play(() => {
    steer = with_prized_cuts()
    _ = steer.add_class(prime)
    _ = steer.take_for(steer.bo, house_b, [1, 4])
    tab = steer.bo.open_tab("/orders/{steer.id}")
    expect tab.texts(css(".balance h2")) == ["Steak", "Ground", "Prime"]
    expect tab.texts(css(".balance .figure")) == ["6.00 lb left", "6.00 lb left", "0.00 lb left"]
    expect tab.texts(css(".fitting")) == ["9 to choose from", "18 to choose from", "Nothing fits"]
    expect tab.texts(css(".standings thead tr")) == ["Household Steak Ground Prime In all"]
    expect tab.texts(css(".standings tbody tr"))[1] == "B 6.00 lb 6.00 lb 0.00 lb 12.00 lb"

    tab.click("Nothing fits")
    expect tab.texts(css(".package")) == ["#2 Ribeye", "#3 Ribeye", "#5 Filet", "#6 Filet"]
    expect tab.texts(css(".fit"))
      == ["2.00 lb over", "2.00 lb over", "1.00 lb over", "1.00 lb over"]
    expect tab.texts(css("tbody .class-name")) == ["Prime", "Prime", "Prime", "Prime"]
    expect tab.texts(css(".class-chips [aria-pressed=true]")) == ["Prime 0.00 lb left"]
    tab.click("Select #5 Filet")
    expect tab.is_visible("That's 1.00 lb over in Prime.")

    tab.click("Ask for #5 Filet")
    expect tab.has_text(css("dialog[open]"), "This would put B 1.00 lb over in Prime.")
    tab.click("Send the request")
    tab.visit("/orders/{steer.id}/requests")
    expect tab.is_visible("This would put them 1.00 lb over in Prime.")
    tab.visit("/orders/{steer.id}/freezer?tab=taken")
    expect tab.texts(css("tbody .class-name")) == ["Prime", "Prime"]
  })
}

test "the freezer's search finds a class by its name" with test_tabs {
  play(() => {
    steer = with_prized_cuts()
    _ = steer.add_class(prime)
    tab = steer.bo.open_tab("/orders/{steer.id}/freezer")
    for (word, found) in [("prime", 6), ("steak", 9), ("own", 0)] {
      tab.type(css("input[type=search]"), word)
      wait(1s)
      expect tab.count(css(".package")) == found
    }
  })
}

test "a class can be offered, and an offer that a change has ended says why" with test_tabs {
  play(() => {
    steer = with_prized_cuts()
    _ = steer.add_class(prime)
    tab = steer.bo.open_tab("/orders/{steer.id}/trades")
    tab.click("Offer a trade")
    tab.type("Trade with", "C")
    tab.type("We give", "Prime")
    tab.type("Pounds we give", "1")
    tab.type("We get", "Ground")
    tab.type("Pounds we get", "3")
    expect tab.is_visible("B: 3.00 lb left")
    tab.click("Send the offer")
    expect steer.latest_event().starts_with("bo offered a trade of 1.00 lb of Prime from B")

    steer.change_classes(:update(steer.own_class("Prime"), Definition { ..prime, cuts: ["Filet"] }))
    cys_tab = steer.cy.open_tab("/orders/{steer.id}/trades")
    expect cys_tab.has_text(css(".proposal .alert"), "no longer means what it did")
    expect cys_tab.is_disabled("Accept") and not cys_tab.is_disabled("Decline")
  })
}

test "an offer's form doesn't take a new class for a removed one that had its color"
    with test_tabs {
  play(() => {
    steer = with_prized_cuts()
    _ = steer.add_class(prime)
    tab = steer.bo.open_tab("/orders/{steer.id}/trades")
    tab.click("Offer a trade")
    tab.type("Trade with", "C")
    for (verb, class) in [("give", "Prime"), ("get", "Ground")] {
      tab.type("We {verb}", class)
      tab.type("Pounds we {verb}", "1")
    }

    was = steer.own_class("Prime")
    steer.change_classes(:remove(was))
    _ = steer.add_class(Definition { name: "Tough", cuts: ["Round steak"] })
    expect steer.own_class("Tough").color == was.color
    wait(5s)
    tab.click("Send the offer")
    expect tab.value("We give") == "" and steer.bo.send(Server.trades.list(steer.id)).is_empty()
  })
}

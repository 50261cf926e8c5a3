// The four orders that scenes begin with, and the steps and questions that several of them share.
// The orders are `stocked`, `in_thirds`, `with_steak_gone` and `with_prized_cuts`.
import calls { Edit, Seen }
import test_tabs { BrowserTab, open_blank_tab }
import server/scenarios { TestClient }
import ../share/beef { Class, Item, Label, Portion, StandardClass, TradedWeight }
import ../share/class_list { OwnClass }
import ../share/cut_names { Cut }
import ../share/weights { Pounds, Weight }
import ./account { joined }
import ./activity
import ./balances
import ./households { Shares }
import ./invitations
import ./orders
import ./own_classes { ClassChange, Definition }
import ./packages
import ./records { Household, HouseholdId, RequestStatus }
import ./requests { Question }
import ./takes { Receipt }
import ./trades { ListedTrade }

// ## The orders

// An order with Ann, who organizes it, Bo and Cy, each in their own household.
pub data Steer { id: Text, ann: TestClient, bo: TestClient, cy: TestClient }

pub const okafors: Household = Household { id: HouseholdId(1), name: "Okafors", parts: 2 }
pub const lees: Household = Household { id: HouseholdId(2), name: "Lees", parts: 1 }
pub const parks: Household = Household { id: HouseholdId(3), name: "Parks", parts: 1 }

// Ann Okafor starts an order, with half for her household and a quarter each for the Lees and the
// Parks. Returns her and the order's id.
pub fn start_order() -> (TestClient, Text) {
  ann = joined("ann")
  id = ann.send(Server.orders.start("Fall steer", "Okafors"))
  set_shares(ann, id, [okafors, lees, parks])
  (ann, id)
}

// Class    Packages                                             Okafors   Lees   Parks
// Steak    #1–3 Ribeye 1.00 1.50 2.00, #4 Porterhouse 3.50         4.00   2.00    2.00
// Roast    #5–6 Chuck roast 2.50 3.51                              3.01   1.50    1.50
// Ground   #7–12 Ground beef, 2.00 each                            6.00   3.00    3.00
pub fn stocked() -> Steer {
  (ann, id) = start_order()
  steer = Steer { id, ann, bo: admit(ann, id, lees, "bo"), cy: admit(ann, id, parks, "cy") }
  steer.list("Ribeye", :steak, "1 1.5 2")
  steer.list("Porterhouse", :steak, "3.5")
  steer.list("Chuck roast", :roast, "2.5 3.51")
  steer.list("Ground beef", :ground, "6x2")
  steer
}

pub const house_a: Household = Household { id: HouseholdId(1), name: "A" }
pub const house_b: Household = Household { id: HouseholdId(2), name: "B" }
pub const house_c: Household = Household { id: HouseholdId(3), name: "C" }

// Ann, Bo and Cy are in A, B and C, and nothing is listed yet.
fn with_equal_households() -> Steer {
  (ann, id) = start_order()
  set_shares(ann, id, [house_a, house_b, house_c])
  (bo, cy) = (admit(ann, id, house_b, "bo"), admit(ann, id, house_c, "cy"))
  Steer { id, ann, bo, cy }
}

// A, B and C are each owed 4 lb of steak and 6 lb of ground beef. #1–3 are steaks, and #4–21 are a
// pound of ground beef each.
pub fn in_thirds(steaks: Str = "4 4 4") -> Steer {
  steer = with_equal_households()
  steer.list("Sirloin", :steak, steaks)
  steer.list("Ground beef", :ground, "18x1")
  steer
}

// A is 4 lb over in steak, with 2 lb left in total, and B is still owed 4 lb of steak.
pub fn with_steak_gone() -> Steer {
  steer = in_thirds()
  _ = steer.take_for(steer.ann, house_a, [1])
  steer.approve_for(house_a, 2)
  _ = steer.take_for(steer.cy, house_c, [3])
  steer
}

// A, B and C are each owed 9 lb of steak and 6 lb of ground beef.
//
// Steak    #1–3 Ribeye 2.00, #4–6 Filet 1.00, #7–15 Round steak 2.00
// Ground   #16–33 Ground beef 1.00
pub fn with_prized_cuts(ribeye: Cut = "Ribeye") -> Steer {
  steer = with_equal_households()
  steer.list(ribeye, :steak, "3x2")
  steer.list("Filet", :steak, "3x1")
  steer.list("Round steak", :steak, "9x2")
  steer.list("Ground beef", :ground, "18x1")
  steer
}

// ## Households and people

pub fn set_shares(organizer: TestClient, id: Str, households: List<Household>) {
  saved = Shares { households: organizer.send(Server.orders.summary(id)).households }
  _ = organizer.send(Server.households.set_shares(id, Edit.of(saved, Shares { households })))
}

// Someone makes an account, and joins a household by the organizer's link.
pub fn admit(organizer: TestClient, id: Str, household: Household, name: Str) -> TestClient {
  newcomer = joined(name)
  code = organizer.send(Server.invitations.create(id, household.id))
  newcomer.send(Server.invitations.accept(code))
  newcomer
}

pub fn id_of(member: TestClient, order_id: Str, name: Str) -> Text {
  everyone = member.send(Server.households.people(order_id))
  everyone.first_where(person => person.name == name)?.id else panic("they aren't listed")
}

pub fn set_organizer(organizer: TestClient, id: Str, name: Str, is_organizer: Bool) {
  organizer.send(Server.households.set_organizer(id, id_of(organizer, id, name), is_organizer))
}

pub fn remove_person(organizer: TestClient, id: Str, name: Str) {
  organizer.send(Server.households.remove_person(id, id_of(organizer, id, name)))
}

// ## Packages

pub fn Steer.list(self, cut: Str, class: StandardClass, weights: Str) {
  _ = @ann.send(Server.packages.add(@id, cut, class, weights))
}

// These packages, as a screen would show them now.
pub fn Steer.items(self, numbers: [Int]) -> List<Item> {
  listed = @ann.send(Server.packages.list(@id))
  numbers.map(number => listed.first_where(it => it.number == number) else panic("it isn't listed"))
}

pub fn Steer.item(self, number: Int) -> Item { @items([number])[0] }

// Ann corrects a package's label, and keeps whatever isn't given.
pub fn Steer.correct(self, number: Int, cut: Cut? = none, weight: Weight? = none) {
  was = @item(number).label
  now = Label { ..was, cut: cut else was.cut, weight: weight else was.weight }
  _ = @ann.send(Server.packages.relabel(@id, number, Edit.of(was, now)))
}

pub fn Steer.rename(self, cut: Cut, new_name: Str) {
  @ann.send(Server.packages.rename_cut(@id, cut, new_name))
}

// ## Takes and requests

pub fn Steer.take_for(
  self,
  person: TestClient,
  household: Household,
  numbers: [Int],
) -> List<Receipt> {
  person.send(Server.takes.take_out(@id, household.id, @items(numbers)))
}

pub fn Steer.taken_numbers(self) -> List<Int> {
  @cy.send(Server.takes.list(@id)).map(it => it.item.number)
}

// Returns the request as Ann would now see it.
pub fn Steer.ask_for(self, person: TestClient, household: Household, number: Int) -> Question {
  person.send(Server.requests.ask(@id, household.id, @item(number), ""))
  copy @ann.send(Server.requests.list(@id))[0].question
}

pub fn Steer.approve(self, question: Question) {
  @ann.send(Server.requests.approve(@id, Seen.of(question)))
}

// Ann asks for a package, and approves that.
pub fn Steer.approve_for(self, household: Household, number: Int) {
  @approve(@ask_for(@ann, household, number))
}

// Each request's package and status, in the order that they're listed.
pub fn Steer.request_statuses(self) -> List<(Int, RequestStatus)> {
  @ann.send(Server.requests.list(@id)).map(it => (it.question.item.number, it.status))
}

// ## Trades

pub fn pounds(weight: TradedWeight, class: Class) -> Portion { Portion { class, weight } }

// Returns the offer's id.
pub fn Steer.bo_offers(self, to: Household, gives: Portion, gets: Portion) -> Text {
  @bo.send(Server.trades.offer(@id, to.id, gives, gets, ""))
  copy @bo.send(Server.trades.list(@id))[0].id
}

// Bo offers this, and Cy accepts it.
pub fn Steer.bo_trades_with_cy(self, gives: Portion, gets: Portion) {
  @cy.send(Server.trades.accept(@id, @bo_offers(house_c, gives, gets)))
}

pub fn Steer.trade(self, trade_id: Str) -> ListedTrade {
  @cy.send(Server.trades.list(@id)).first_where(it => it.id == trade_id)
    else panic("it isn't listed")
}

// ## Classes

pub const prime: Definition = Definition { name: "Prime", cuts: ["Ribeye", "Filet"] }

// Ann looks at the figures, and saves.
pub fn Steer.change_classes(self, change: ClassChange) {
  figures = @ann.send(Server.own_classes.preview(@id, change))
  @ann.send(Server.own_classes.save(@id, change, Seen.of(figures)))
}

pub fn Steer.add_class(self, definition: Definition) -> Class {
  @change_classes(:add(definition))
  :own(@own_class(definition.name).id)
}

pub fn Steer.own_class(self, name: Str) -> OwnClass {
  @ann.send(Server.orders.summary(@id)).classes.own.first_where(it => it.name == name)
    else panic("there's no such class")
}

// ## What everyone sees

// What each household has left.
pub fn Steer.left_in(self, class: Class) -> List<Pounds> {
  @ann.send(Server.balances.everyone(@id)).flat_map(standing => {
    standing.balances.filter(it => it.class == class).map(it => it.left())
  })
}

pub fn Steer.latest_event(self) -> Text {
  event = @cy.send(Server.activity.newest(@id, none)).events[0]
  "{event.actor} {event.text}"
}

// The phone has a touch screen of 390 by 800.
pub fn open_on_phone(person: TestClient, address: Str, phone: Str = "phone") -> BrowserTab {
  open_blank_tab(phone).add_touch_screen()
  tab = person.open_tab(address, browser: phone)
  tab.resize(390, 800)
  tab
}

// The rows that the server saves. A form shows the message that follows each `where`.
import ../share/beef { Class, Item, Label, Portion }
import ../share/class_list { Classes }

pub type Name = Text
  where not it.is_blank() and it.char_count() <= 60, "Enter a name of up to 60 characters."

pub type Note = Text where it.char_count() <= 300, "Keep this to 300 characters."

// A household's share is its parts out of everyone's.
pub type Parts = Int where 1 <= it <= 100_000, "Enter a whole number from 1 to 100,000."

pub type HouseholdId = distinct Int
pub data Household { key id: HouseholdId, name: Name, parts: Parts = 1 }

pub type Households = List<Household>
  where 1 <= it.size <= 24 and it.all(one => it.count(other => other.id == one.id) == 1),
    "List from 1 to 24 households."

// One bulk purchase. `directions` says how to get to its freezer, and may hold a door code.
pub data Order {
  name: Name,
  directions: Note = "",
  households: Households,
  last_number: Int = 0,  // This is the highest that any of its packages has had.
  classes: Classes = Classes {},

  // The ids of the offers that no longer mean what they did, since a change of classes has moved
  // packages. One that has been settled is dropped at the next such change.
  outdated_offers: List<Text> = [],
}

pub fn Order.household(self, id: HouseholdId) -> Household? {
  @households.first_where(household => household.id == id)
}

pub fn Order.name_of(self, id: HouseholdId) -> Text {
  @household(id)?.name else "a former household"
}

pub data Member { household_id: HouseholdId, is_organizer: Bool = false }

// `maker_id` is none for a link from before that was saved.
pub data Invitation { code_hash: [u8; 32], expires: Moment, maker_id: Text? = none }

// `approver_id` is the organizer who let the package go whether or not it fit.
pub data Take { household_id: HouseholdId, person_id: Text, at: Moment, approver_id: Text? = none }

pub data Package { number: Int, label: Label, taken: Take? = none }

pub fn Package.item(self) -> Item { Item { number: @number, label: @label } }

pub fn labels_of(packages: [Package]) -> List<Label> { packages.map(package => package.label) }

// A request has `lapsed` if its package was taken, changed or removed before anyone answered.
pub type RequestStatus = waiting | approved | declined | withdrawn | lapsed

// `settled_after` is how many lines the order's activity had when it was settled, which orders the
// answers whatever the clock does. It's 0 until then, and in those from before it was saved.
pub data Request {
  id: Text,
  item: Item,
  household_id: HouseholdId,
  person_id: Text,
  note: Note,
  at: Moment,
  status: RequestStatus = :waiting,
  settled_after: Int = 0,
}

pub type TradeStatus = offered | accepted | declined | withdrawn

// The household `from` made the offer, by `person_id`. It gives one portion and gets the other.
pub data Trade {
  id: Text,
  from: HouseholdId,
  to: HouseholdId,
  gives: Portion,
  gets: Portion,
  person_id: Text,
  note: Note,
  at: Moment,
  status: TradeStatus = :offered,
  settled_after: Int = 0,  // This is as in a Request.
} where from != to and gives.class != gets.class

pub fn Trade.is_in(self, class: Class) -> Bool { class == @gives.class or class == @gets.class }

pub type Topic = order | households | packages | takes | requests | trades | classes

// One line of an order's activity. `text` is written at the time, so it keeps the names and the
// weights as they were then.
pub data Event { at: Moment, actor_id: Text, topic: Topic, text: Text }

// A plain model of an order, written from NOTES.md, and a comparison of the server with it. The
// model shares no code with the ledger or the rules. Its weights are in hundredths of a pound.
import calls { Edit, Seen }
import server/scenarios { kill, start, wait }
import ../share/balance { Excess }
import ../share/beef { Class, ClassId, Item, Label, Portion, StandardClass }
import ../share/weights { Pounds }
import ./account { signed_in }
import ./balances
import ./fixtures { Steer, lees, okafors, parks, set_shares, stocked }
import ./main { play }
import ./own_classes { ClassChange, Definition, Figures, Left }
import ./packages
import ./people { disable_or_enable }
import ./records { Household, RequestStatus, TradeStatus }
import ./requests { Question }
import ./takes { Receipt }
import ./trades

with scenarios

// Ann Okafor, who organizes, Bo Lee and Cy Park. The same number stands for their household.
type Who = Int where 0 <= it <= 2
const organizer = 0
const homes = [okafors, lees, parks]
const names: [Str] = ["ann", "bo", "cy"]

type Number = Int where 1 <= it <= 14
type Numbers = List<Number> where 1 <= it.size <= 3
type Hundredths = Int where 1 <= it <= 400
type FewParts = Int where 1 <= it <= 7

// Counts back from the newest request, offer or take, and wraps round.
type Age = Int where 0 <= it <= 2

// With only three classes, steps often meet in one.
type Stocked = steak | roast | ground
data Amount { class: Stocked, weight: Hundredths, cut: Named = :other }

table Named   | text: Str {
  ribeye      | "RIBEYE"
  porterhouse | "porterhouse"
  chuck       | "Chuck Roast"
  other       | "Some cut"
}

// The order has up to two classes of its own. Giving one no cuts removes it.
type Prize = prime | choice
type PrizedCuts = List<Named> where it.size <= 2

// A trade is of steak, or of the first of the order's own classes, and ground beef. It's drawn as
// what each side would keep, so that many offers only just fit, and then stop fitting while they
// wait.
type Kept = Int where -1 <= it <= 300

data Terms {
  we_keep: Kept,
  they_keep: Kept,
  is_to_next: Bool = true,
  gives_steak: Bool = true,
  is_prized: Bool = false,
}

type Answer = yes | no | withdraw

type Action =
  | take_out(home: Who, numbers: Numbers)
  | put_back(age: Age)
  | ask(home: Who, number: Number)
  | answer_request(age: Age, answer: Answer)
  | offer(from: Who, terms: Terms)
  | answer_offer(age: Age, answer: Answer)
  | set_parts(home: Who, parts: FewParts)
  | add(amount: Amount)
  | relabel(number: Number, amount: Amount)
  | rename(cut_of: Number, to: Named)
  | remove(numbers: Numbers)
  | set_class(prize: Prize, cuts: PrizedCuts)
  | pause(restarts: Bool)

// With no `by`, it's done by the person who usually would. If it's an answer, someone else's
// account may be `disabled` while it's given.
data Step { action: Action, by: Who? = none, disabled: Who? = none }

// ## The model

data Line { label: Label, is_listed: Bool = true, taker: Who? = none, taken_minute: Int = 0 }
data Asked { home: Who, asker: Who, item: Item, status: RequestStatus = :waiting }

data Deal {
  from: Who,
  to: Who,
  gives: Portion,
  gets: Portion,
  status: TradeStatus = :offered,
  is_outdated: Bool = false,
}

data Prized { prize: Prize, class: Class, cuts: PrizedCuts }

data Tally {
  lines: List<Line>,  // Package #1 is first.
  parts: List<Int> = [2, 1, 1],
  takes: List<Int> = [],  // These are numbers, and stay here when they're put back.
  asked: List<Asked> = [],
  deals: List<Deal> = [],
  prized: List<Prized> = [],
  classes_added: Int = 0,

  // The positions in `asked` and `deals` of those that are settled, with the latest first.
  settled_requests: List<Int> = [],
  settled_deals: List<Int> = [],
  minute: Int = 0,
}

fn Amount.label(self) -> Label {
  class = StandardClass.from_name(@class.name) else panic("each is named for a class")
  Label { cut: @cut.text, class, weight: Pounds.units(@weight) }
}

fn position(size: Int, age: Age) -> Int? {
  if size > 0 { size - 1 - age % size } else { none }
}

fn Tally.classes(self) -> List<Class> {
  six: List<Class> = [:steak, :roast, :ribs, :stew, :ground, :bones]
  six + @prized.map(it => it.class)
}

fn Tally.class_of(self, label: Label) -> Class {
  for it in @prized {
    if it.cuts.any(cut => cut.text.equals_no_case_ascii(label.cut)) { return it.class }
  }

  label.class.class
}

fn Tally.deal(self, from: Who, terms: Terms) -> Deal {
  to = (from + (if terms.is_to_next { 1 } else { 2 })) % 3
  steak = if terms.is_prized and @prized.first() is some(it) { it.class } else { Class.steak }
  (given, wanted) = if terms.gives_steak { (steak, Class.ground) } else { (Class.ground, steak) }

  Deal {
    from,
    to,
    gives: @all_but(terms.we_keep, from, given),
    gets: @all_but(terms.they_keep, to, wanted),
  }
}

fn Tally.all_but(self, kept: Kept, home: Who, class: Class) -> Portion {
  Portion { class, weight: Pounds.units(max(@left(home, class) - kept, 1)) }
}

fn Tally.item(self, number: Int) -> Item {
  Item { number, label: @lines.get(number - 1)?.label else @lines[0].label }
}

fn Tally.is_in_freezer(self, number: Int) -> Bool {
  @lines.get(number - 1) is some(line) and line.is_listed and line.taker is none
}

fn Tally.share(self, home: Who, class: Class) -> Int {
  total = @lines
    .filter(it => it.is_listed and @class_of(it.label) == class)
    .sum(it => it.label.weight.units)
  rounded_down = @parts.map(parts => total * parts / @parts.sum())
  most_shorted = [0, 1, 2].sorted_by(who => -(total * @parts[who] % @parts.sum()))
  gets_a_spare = most_shorted[..total - rounded_down.sum()].has(home)
  rounded_down[home] + (if gets_a_spare { 1 } else { 0 })
}

fn Tally.left(self, home: Who, class: Class) -> Int { @owed(home, class) - @taken(home, class) }

fn Tally.taken(self, home: Who, class: Class) -> Int {
  @lines
    .filter(it => it.taker == home and @class_of(it.label) == class)
    .sum(it => it.label.weight.units)
}

fn Tally.owed(self, home: Who, class: Class) -> Int {
  var owed = @share(home, class)
  for deal in @deals.filter(it => it.status == :accepted) {
    for (giver, receiver, portion) in [
      (deal.from, deal.to, deal.gives),
      (deal.to, deal.from, deal.gets),
    ] {
      if portion.class == class and giver == home { owed -= portion.weight.units }
      if portion.class == class and receiver == home { owed += portion.weight.units }
    }
  }

  owed
}

fn Tally.total_left(self, home: Who) -> Int { @classes().sum(class => @left(home, class)) }

fn Tally.excess(self, home: Who, label: Label) -> Excess {
  Excess {
    in_class: Pounds.units(max(label.weight.units - @left(home, @class_of(label)), 0)),
    in_total: Pounds.units(max(label.weight.units - @total_left(home), 0)),
  }
}

fn Tally.in_freezer(self, class: Class) -> Int {
  @lines
    .filter(it => it.is_listed and it.taker is none and @class_of(it.label) == class)
    .sum(it => it.label.weight.units)
}

fn Tally.shortages(self, deal: Deal) -> List<(Class, Int)> {
  @classes().filter(it => it == deal.gives.class or it == deal.gets.class).filter_map(class => {
    overs = [0, 1, 2].map(home => -@left(home, class)).filter(it => it > 0)
    if overs.is_empty() { none } else { (class, overs.sum()) }
  })
}

// This makes the trade, and looks at where that leaves each side.
fn Tally.allows(self, deal: Deal) -> Bool {
  if deal.is_outdated { return false }

  var then = copy self
  then.deals.push(Deal { ..deal, status: :accepted })
  [(deal.from, deal.gives, deal.gets), (deal.to, deal.gets, deal.gives)].all(
    ((home, given, got)) => {
      then.left(home, given.class) >= 0
        and then.left(home, got.class) <= then.in_freezer(got.class)
        and then.total_left(home) >= min(@total_left(home), 0)
    }
  )
}

fn Tally.lapse(edit self, number: Int) {
  for edit it in @asked {
    if it.item.number == number and it.status == :waiting { it.status = :lapsed }
  }
}

fn Tally.hand_over(edit self, number: Int, home: Who) {
  @lines[number - 1].taker = home
  @lines[number - 1].taken_minute = @minute
  @takes.push(number)
  @lapse(number)
}

// Returns none if that isn't allowed.
fn Tally.with_class(self, prize: Prize, cuts: PrizedCuts) -> Tally? {
  if @prized.any(it => it.prize != prize and it.cuts.any(cut => cuts.has(cut))) { return none }

  var next = copy self
  if @prized.find_where(it => it.prize == prize) is some(at) {
    next.prized[at].cuts = cuts
  } else {
    if cuts.is_empty() { return none }
    next.classes_added += 1
    next.prized.push(Prized { prize, class: :own(ClassId(next.classes_added)), cuts })
  }

  next.prized.retain(it => not it.cuts.is_empty())
  for at, deal in @deals {
    for class in [deal.gives.class, deal.gets.class] {
      if deal.status is :offered | :accepted and not next.classes().has(class) { return none }
      if @numbers_in(class) != next.numbers_in(class) { next.deals[at].is_outdated = true }
    }
  }

  if @is_shorted_by(next) { return none }
  next
}

// Whether what any household is owed in a class would fall, and be less than nothing.
fn Tally.is_shorted_by(self, next: Tally) -> Bool {
  @classes().any(class => {
    [0, 1, 2].any(home => next.owed(home, class) < min(@owed(home, class), 0))
  })
}

fn Tally.numbers_in(self, class: Class) -> List<Int> {
  List
    .filled_by(@lines.size, at => at + 1)
    .filter(number => @lines[number - 1].is_listed and @class_of(@lines[number - 1].label) == class)
}

// What the organizer should be shown before a change of classes.
fn Tally.figures_for(self, next: Tally) -> List<Figures> {
  (@classes() + next.classes().filter(it => not @classes().has(it)))
    .filter(
      class => [0, 1, 2].any(
        home => @share(home, class) != next.share(home, class)
          or @taken(home, class) != next.taken(home, class)
      )
    )
    .map(class => Figures {
      class: class.standard(),
      left: [0, 1, 2].map(home => Left {
        household_id: homes[home].id,
        weight: Pounds.units(next.left(home, class)),
      }),
    })
}

// Returns none if there's no take, request or offer for the action to be about.
fn Tally.usual_actor(self, action: Action) -> Who? {
  match action {
    :take_out(home, _) | :ask(home, _) | :offer(home, _) => home
    :put_back(age) => @lines[@takes[try position(@takes.size, age)] - 1].taker else organizer
    :answer_request(age, answer) => {
      home = @asked[try position(@asked.size, age)].home
      if answer == :withdraw { home } else { organizer }
    }
    :answer_offer(age, answer) => {
      deal = @deals[try position(@deals.size, age)]
      if answer == :withdraw { deal.from } else { deal.to }
    }
    else => organizer
  }
}

// Returns none if the action isn't allowed.
fn Tally.after(self, action: Action, by: Who, disabled: Who?) -> Tally? {
  var next = copy self
  match action {
    :take_out(home, numbers) => for number in numbers {
      label = @item(number).label
      if (by != home and by != organizer) or not next.is_in_freezer(number) { return none }
      if label.weight.units > next.left(home, @class_of(label)) { return none }
      if label.weight.units > next.total_left(home) { return none }
      next.hand_over(number, home)
    }
    :put_back(age) => {
      edit line = next.lines[@takes[try position(@takes.size, age)] - 1]
      is_in_time = by == (try line.taker) and @minute - line.taken_minute < 60
      if not is_in_time and by != organizer { return none }
      line.taker = none
    }
    :ask(home, number) => {
      waiting = @asked.filter(it => it.home == home and it.status == :waiting)
      if (by != home and by != organizer) or not @is_in_freezer(number) { return none }
      if waiting.size == 10 or waiting.any(it => it.item.number == number) { return none }
      next.asked.push(Asked { home, asker: by, item: @item(number) })
    }
    :answer_request(age, answer) => {
      at = try position(@asked.size, age)
      Asked { home, asker, item, status } = @asked[at]
      may_answer = by == organizer or (by == home and answer == :withdraw)
      if status != :waiting or not may_answer { return none }
      if answer == :yes and asker == disabled { return none }
      next.asked[at].status = match answer {
        :yes => :approved
        :no => :declined
        :withdraw => :withdrawn
      }

      if answer == :yes { next.hand_over(item.number, home) }
    }
    :offer(_, terms) => {
      deal = @deal(by, terms)
      if not @allows(deal) or @deals.count(it => it.from == by and it.status == :offered) == 10 {
        return none
      }

      next.deals.push(deal)
    }
    :answer_offer(age, answer) => {
      edit deal = next.deals[try position(@deals.size, age)]
      side = if answer == :withdraw { deal.from } else { deal.to }
      if deal.status != :offered or by != side { return none }
      if answer == :yes and (deal.from == disabled or not @allows(deal)) { return none }

      deal.status = match answer {
        :yes => :accepted
        :no => :declined
        :withdraw => :withdrawn
      }
    }
    :pause(_) => next.minute += 31
    _ if by != organizer => return none
    :set_parts(home, parts) => next.parts[home] = parts
    :set_class(prize, cuts) => next = try @with_class(prize, cuts)
    :add(amount) => next.lines.push(Line { label: amount.label() })
    :relabel(number, amount) => {
      if not @is_in_freezer(number) { return none }
      next.lines[number - 1].label = amount.label()
      if amount.label() != @item(number).label { next.lapse(number) }
    }
    :rename(cut_of, to) => {
      numbers = List.filled_by(@lines.size, at => at + 1).filter(number => {
        @is_in_freezer(number)
          and @item(number).label.cut.equals_no_case_ascii(@item(cut_of).label.cut)
      })

      if numbers.is_empty() { return none }
      for number in numbers {
        next.lines[number - 1].label.cut = to.text
        if @item(number).label.cut != to.text { next.lapse(number) }
      }

      if @is_shorted_by(next) { return none }
    }
    :remove(numbers) => for number in numbers {
      if not next.is_in_freezer(number) { return none }
      next.lines[number - 1].is_listed = false
      next.lapse(number)
    }
  }

  // Of those that one step settles, the one that was made last comes first.
  for at, it in @asked {
    if it.status != next.asked[at].status { next.settled_requests.insert(0, at) }
  }

  for at, it in @deals {
    if it.status != next.deals[at].status { next.settled_deals.insert(0, at) }
  }

  next
}

// ## The server

// The ids and times that the server has given out, which the model doesn't know.
data Issued {
  requests: List<Text> = [],
  offers: List<Text> = [],
  taken_at: Map<Int, Moment> = Map(),
}

fn perform(steer: Steer, tally: Tally, edit issued: Issued, action: Action, by: Who) {
  (id, person) = (copy steer.id, copy [copy steer.ann, copy steer.bo, copy steer.cy][by])
  match action {
    :take_out(home, numbers) =>
      _ = person.send(Server.takes.take_out(id, homes[home].id, numbers.map(it => tally.item(it))))
    :put_back(age) => {
      number = tally.takes[position(tally.takes.size, age) else return]
      at = issued.taken_at.get(number) else panic("it has been listed as taken")
      person.send(Server.takes.put_back(id, [Receipt { number, at }]))
    }
    :ask(home, number) => {
      person.send(Server.requests.ask(id, homes[home].id, tally.item(number), ""))
      issued.requests.push(person.send(Server.requests.list(id))[0].question.id)
    }
    :answer_request(age, answer) => {
      at = position(tally.asked.size, age) else return
      Asked { home, item, .. } = tally.asked[at]
      question = Question {
        id: issued.requests[at],
        item,
        class: tally.class_of(item.label),
        excess: tally.excess(home, item.label),
      }

      match answer {
        :yes => person.send(Server.requests.approve(id, Seen.of(question)))
        :no => person.send(Server.requests.decline(id, question.id))
        :withdraw => person.send(Server.requests.withdraw(id, question.id))
      }
    }
    :offer(_, terms) => {
      deal = tally.deal(by, terms)
      person.send(Server.trades.offer(id, homes[deal.to].id, deal.gives, deal.gets, ""))
      issued.offers.push(person.send(Server.trades.list(id))[0].id)
    }
    :answer_offer(age, answer) => {
      offer_id = issued.offers[position(tally.deals.size, age) else return]
      match answer {
        :yes => person.send(Server.trades.accept(id, offer_id))
        :no => person.send(Server.trades.decline(id, offer_id))
        :withdraw => person.send(Server.trades.withdraw(id, offer_id))
      }
    }
    :set_parts(home, parts) => set_shares(person, id, List.filled_by(3, who => {
      Household { ..homes[who], parts: if who == home { parts } else { tally.parts[who] } }
    }))
    :add(amount) => {
      Label { cut, class, weight } = amount.label()
      _ = person.send(Server.packages.add(id, cut, class, "{weight}"))
    }
    :relabel(number, amount) => {
      change = Edit.of(tally.item(number).label, amount.label())
      _ = person.send(Server.packages.relabel(id, number, change))
    }
    :rename(cut_of, to) =>
      person.send(Server.packages.rename_cut(id, tally.item(cut_of).label.cut, to.text))
    :remove(numbers) => person.send(Server.packages.remove(id, numbers.map(it => tally.item(it))))
    :set_class(prize, cuts) => {
      now = Definition { name: prize.name, cuts: cuts.map(it => Text(it.text)) }
      change: ClassChange = if not tally.prized.any(it => it.prize == prize) {
        :add(now)
      } else if cuts.is_empty() {
        :remove(steer.own_class(prize.name))
      } else {
        :update(steer.own_class(prize.name), now)
      }

      // If the tally refuses it, the server's own figures leave that as the only reason.
      figures = if tally.with_class(prize, cuts) is some(next) {
        tally.figures_for(next)
      } else {
        person.send(Server.own_classes.preview(id, change))
      }

      person.send(Server.own_classes.save(id, change, Seen.of(figures)))
    }
    :pause(restarts) => {
      if restarts { kill() }
      wait(31m)
      if restarts { start([]) }
    }
  }
}

fn let_back_in(edit steer: Steer, who: Who) {
  disable_or_enable(names[who], is_disabled: false)
  client = signed_in(names[who])
  match who {
    0 => steer.ann = client
    1 => steer.bo = client
    else => steer.cy = client
  }
}

// ## The comparison

fn expect_same(steer: Steer, tally: Tally, edit issued: Issued) {
  Steer { id, cy, .. } = steer
  balances = cy.send(Server.balances.everyone(id)).map(standing => {
    standing.balances.map(it => (it.share.units, it.left().units))
  })

  expect balances == List.filled_by(
    3,
    home => tally.classes().map(class => (tally.share(home, class), tally.left(home, class))),
  )

  items = List.filled_by(tally.lines.size, at => tally.item(at + 1))
  expect cy.send(Server.packages.list(id)) == items.filter(it => tally.is_in_freezer(it.number))

  taken = cy.send(Server.takes.list(id))
  for it in taken { issued.taken_at[it.item.number] = it.at }
  expect taken.map(it => (it.item, it.household)) == items.filter_map(
    it => tally.lines[it.number - 1].taker.map(home => (it, Text(homes[home].name)))
  )

  open_offers = cy.send(Server.trades.list(id)).filter(it => it.status == :offered)
  open_deals = tally.deals.reversed().filter(it => it.status == :offered)
  expect open_offers.map(it => it.problem is none) == open_deals.map(it => tally.allows(it))
  expect open_offers.map(offer => offer.shortages.map(it => (it.class, it.weight.units)))
    == open_deals.map(it => tally.shortages(it))

  questions = cy.send(Server.requests.list(id)).filter(it => it.status == :waiting)
  expect questions.map(it => it.question.excess)
    == tally.asked.reversed()
      .filter(it => it.status == :waiting)
      .map(it => tally.excess(it.home, it.item.label))

  // The server lists only the latest 30 of those that are settled. settled.tests has more than
  // that.
  waiting =
    List.filled_by(tally.asked.size, at => at).filter(at => tally.asked[at].status == :waiting)
  expect cy.send(Server.requests.list(id)).map(it => (it.question.id, it.status))
    == (waiting.reversed() + latest(tally.settled_requests)).map(
      at => (issued.requests[at], tally.asked[at].status)
    )

  fruitless = latest(tally.settled_deals.filter(at => tally.deals[at].status != :accepted))
  shown = tally.settled_deals.filter(at => tally.deals[at].status == :accepted or fruitless.has(at))
  open = List.filled_by(tally.deals.size, at => at).filter(at => tally.deals[at].status == :offered)
  expect cy.send(Server.trades.list(id)).map(it => (it.id, it.status))
    == (open.reversed() + shown).map(at => (issued.offers[at], tally.deals[at].status))
}

fn latest(take latest_first: List<Int>) -> List<Int> {
  latest_first.truncate(30)
  latest_first
}

// Returns the positions of the steps that were refused.
fn compare(steps: [Step]) -> List<Int> {
  var steer = stocked()
  var tally = Tally {
    lines: steer.ann.send(Server.packages.list(steer.id)).map(it => Line { label: it.label }),
  }

  var issued = Issued {}, refused = List<Int>()
  for at, step in steps {
    usual = tally.usual_actor(step.action) else continue
    by = step.by else usual
    is_answer = step.action is :answer_request(_, _) | :answer_offer(_, _)
    disabled = if is_answer and step.disabled != by { step.disabled } else { none }
    if disabled is some(who) { disable_or_enable(names[who], is_disabled: true) }
    if tally.after(step.action, by, disabled) is some(next) {
      perform(steer, tally, edit issued, step.action, by)
      tally = next
    } else {
      // A panic or a broken rule doesn't count as a refusal.
      expect perform(steer, tally, edit issued, step.action, by) fails e
        and e.kind is :invalid | :forbidden | :not_found
      refused.push(at)
    }

    if disabled is some(who) { let_back_in(edit steer, who) }
    expect_same(steer, tally, edit issued)
  }

  refused
}

test "the server allows just what the tally does, and agrees with it after each step" (
  steps: [Step; 60],
) {
  set_time_limit(5m)
  play(() => { _ = compare(steps) })
}

test "offers and requests that wait while the shares and the list change" {
  actions: List<Action> = [
    :offer(1, Terms { we_keep: 50, they_keep: 200 }),
    :offer(1, Terms { we_keep: 50, they_keep: 200, is_to_next: false }),
    :ask(2, 4),
    :ask(1, 4),
    :set_parts(0, 7),
    :answer_offer(1, :yes),  // The Lees now have only 0.89 lb of steak.
    :add(Amount { class: :steak, weight: 400 }),
    :relabel(1, Amount { class: :steak, weight: 250 }),
    :answer_offer(1, :yes),  // They have exactly 1.50 lb.
    :answer_offer(0, :yes),
    :take_out(2, [7, 2]),
    :take_out(0, [7, 2, 8]),
    :answer_request(1, :yes),
    :answer_request(0, :yes),
    :pause(false),
    :pause(true),
    :put_back(0),
    :remove([3, 4]),
    :ask(2, 13),
    :remove([3, 13]),
    :answer_offer(0, :withdraw),
  ]

  play(() => {
    expect compare(actions.map(action => Step { action })) == [5, 9, 10, 13, 16, 17]
  })
}

test "any answer, while anyone else's account is disabled" {
  (answer, disabled) = (each(Answer.all), each<Who>(0, 1, 2))
  steps = [
    Step { action: :offer(1, Terms { we_keep: 50, they_keep: 200 }) },
    Step { action: :answer_offer(0, answer), disabled },
    Step { action: :ask(1, 4) },
    Step { action: :answer_request(0, answer), disabled },
    Step { action: :ask(1, 5), by: organizer },
    Step { action: :answer_request(0, answer), disabled },
  ]

  refused: List<Int> = if answer == :yes and disabled == 1 { [1, 3] } else { [] }
  play(() => { expect compare(steps) == refused })
}

data Round { from: Who, terms: Terms, taker: Who, numbers: Numbers }

test "the server agrees with the tally on any trades and takes, once a household is well over" (
  rounds: [Round; 8],
) {
  set_time_limit(5m)

  // The Parks end up 3.50 lb over in steak, with 1 lb left in total. The freezer has 2.50 lb of
  // steak.
  var actions: List<Action> = [:take_out(2, [3]), :ask(2, 4), :answer_request(0, :yes)]
  for Round { from, terms, taker, numbers } in rounds {
    actions.extend([:offer(from, terms), :take_out(taker, numbers), :answer_offer(0, :yes)])
  }

  play(() => { _ = compare(actions.map(action => Step { action })) })
}

data Reclassing {
  prize: Prize,
  cuts: PrizedCuts,
  from: Who,
  terms: Terms,
  age: Age,
  answer: Answer,
  numbers: Numbers,
}

test "the server agrees with the tally on any changes of classes, among offers and takes" (
  rounds: [Reclassing; 10],
) {
  set_time_limit(5m)
  var actions: List<Action> = [:set_class(:prime, [:ribeye]), :ask(1, 4)]
  for Reclassing { prize, cuts, from, terms, age, answer, numbers } in rounds {
    actions.extend([
      :offer(from, terms),
      :answer_offer(age, answer),
      :set_class(prize, cuts),
      :take_out(from, numbers),
    ])
  }

  play(() => { _ = compare(actions.map(action => Step { action })) })
}

test "offers and trades that wait while the classes change" {
  prized = Terms { we_keep: 50, they_keep: 200, is_prized: true }
  actions: List<Action> = [
    :offer(1, Terms { we_keep: 150, they_keep: 200 }),
    :set_class(:prime, [:ribeye]),
    :answer_offer(0, :yes),  // The ribeyes have left steak.
    :set_class(:choice, [:ribeye]),
    :offer(1, prized),
    :set_class(:prime, []),
    :set_class(:choice, [:chuck]),
    :answer_offer(0, :yes),
    :set_class(:prime, [:other]),  // The Lees have traded away some of it.
    :set_class(:prime, [:porterhouse]),
    :set_class(:choice, []),
  ]

  play(() => {
    expect compare(actions.map(action => Step { action })) == [2, 3, 5, 8]
  })
}

test "requests, takes and offers that wait while cuts are renamed" {
  actions: List<Action> = [
    :set_class(:prime, [:porterhouse]),
    :take_out(1, [1]),
    :ask(2, 2),
    :ask(2, 4),
    :offer(0, Terms { we_keep: 50, they_keep: 200 }),
    :offer(2, Terms { we_keep: 0, they_keep: 200, is_prized: true }),
    :rename(2, :porterhouse),
    :answer_request(1, :yes),  // #2 has been renamed.
    :answer_offer(1, :yes),    // The Okafors now have only 0.50 lb of steak.
    :answer_offer(0, :yes),
    :rename(1, :other),  // The only ribeye has been taken.
    :rename(2, :porterhouse),
    :answer_request(0, :yes),  // That changed the capitals on #4.
    :put_back(0),
    :rename(1, :other),
  ]

  play(() => {
    expect compare(actions.map(action => Step { action })) == [7, 8, 10, 12]
  })
}

// #1–4 are the steaks.
type Steak = Int where 1 <= it <= 4
data Renaming { from: Who, terms: Terms, cut_of: Steak, to: Named, weight: Hundredths? }

test "the server agrees with the tally on any renamings, among trades and corrections" (
  rounds: [Renaming; 10],
) {
  set_time_limit(5m)
  var actions: List<Action> = [:set_class(:prime, [:ribeye])]
  for Renaming { from, terms, cut_of, to, weight } in rounds {
    actions.extend([:offer(from, terms), :answer_offer(0, :yes), :rename(cut_of, to)])
    if weight is some(corrected) {
      actions.push(:relabel(cut_of, Amount { class: :steak, weight: corrected, cut: to }))
    }
  }

  play(() => { _ = compare(actions.map(action => Step { action })) })
}

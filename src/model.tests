// Runs generated steps on the real state and on a plain model, which copies nothing from the code:
// it keeps a list of every claim, and fills an inventory one item at a time.
import ./history { Report }
import ./inventory { Inventory, Stacking }
import ./items { Items }
import ./mailings { Condition, Mailing, Measure }
import ./names { GroupId, RequestKey }
import ./refusal { Refusal }
import ./state { Claim, Mail, State }

type Player = ann | anna | bo  // One name begins with another, so their keys are neighbors.
type Gift = first | second | third
type Group = first | tier  // One has the name of a gift, which means nothing.
type Stat = level | rank
type Item = potion | sword
type Key = k1 | k2
type Small = Int where 0 <= it <= 3
type Few = Int where 1 <= it <= 3

data Test {
  stat: Stat,
  measure: Measure = :any_one,
  least: Small?,
  most: Small?,
  since: Small?,
  exclude: Bool = false,
}

type Tests = List<Test> where it.size <= 2

// A mailing of 7 potions and 2 swords, for those who pass the tests.
data Offer { date: Small, tests: Tests, group: Group? = none, swords_first: Bool = false }

data Event { player: Player, stat: Stat, value: Small, time: Small }
type Events = List<Event> where it.size <= 4

data Pile { stack_size: Few, room: Small }
data Bag { free_slots: Small, potions: Pile?, swords: Pile? }

type Step =
  | post(Gift, Offer)
  | post_again(Gift, Bool)  // The Bool is its `swords_first`.
  | recall(Gift)
  | record(Events)
  | withdraw(Events)
  | withdraw_recent(Few)  // Generated events seldom match stored ones.
  | correct(Few, Events)  // withdraws that many recent events, and records these
  | collect(Player, Gift, Bag, Key?)
  | confirm(Player)
  | confirm_again(Player)
  | tick

// `items` has an entry for each single potion or sword.
data ModelClaim {
  id: Text,
  player: Player,
  gift: Text,
  items: List<Item>,
  is_confirmed: Bool = false,
  keys: List<Key?> = [],  // those of the requests that were answered with it
}

type Model {
  max_facts: Size = 100_000,
  now: Int = 2,
  offers: Map<Text, Offer> = Map(),
  recalled: List<Text> = [],
  events: List<Event> = [],
  ever_recorded: List<Stat> = [],
  claims: List<ModelClaim> = [],
}

fn Offer.granted(self) -> List<(Item, Int)> {
  if @swords_first { [(:sword, 2), (:potion, 7)] } else { [(:potion, 7), (:sword, 2)] }
}

// The events are one player's, up to the mailing's date.
fn Test.is_met(self, events: [Event]) -> Bool {
  var looked_at = List<Event>()
  for event in events {
    if event.stat == @stat and event.time >= (@since else 0) { looked_at.push_unique(event) }
  }

  values = looked_at.sorted_by(event => (event.time, event.value)).map(event => Int(event.value))
  judged: List<Int> = match @measure {
    :any_one => values
    :latest => values.last_items(1)
    :total => [values.sum()]
  }

  judged.any(value => (@least else value) <= value <= (@most else value))
}

fn Model.is_offered(self, player: Player, gift: Str) -> Bool {
  offer = @offers.get(gift) else return false
  events = @events.filter(event => event.player == player and event.time <= offer.date)
  qualifies = not events.is_empty()
    and offer.tests.all(it => it.exclude or it.is_met(events))
    and not offer.tests.any(it => it.exclude and it.is_met(events))
  has_begun = @claims.any(made => made.player == player and made.gift == gift)
  took_another = offer.group is not none and @claims.any(made => {
    made.player == player and made.gift != gift and @offers[made.gift].group == offer.group
  })

  (qualifies or has_begun) and not took_another and @now >= offer.date and not @recalled.has(gift)
}

// Returns what the player can still claim, in the mailing's order.
fn Model.left(self, player: Player, gift: Str) -> List<(Item, Int)> {
  if not @is_offered(player, gift) { return [] }
  taken = @claims.filter(it => it.player == player and it.gift == gift).flat_map(it => it.items)
  @offers[gift].granted()
    .map(((item, count)) => (item, count - taken.count(other => other == item)))
    .filter(((_, count)) => count != 0)
}

fn Model.unconfirmed(self, player: Player) -> ModelClaim? {
  @claims.first_where(made => made.player == player and not made.is_confirmed)
}

// Returns the players whose histories would be too long with these events, in order of name.
fn Model.overfilled(self, events: [Event]) -> List<Text> {
  var distinct = List<Event>()
  for event in @events + events { distinct.push_unique(event) }

  Player.all
    .filter(player => distinct.count(event => event.player == player) > @max_facts)
    .map(player => "{player.name}")
    .sorted()
}

// Returns the stats that were never recorded, of the exclusions and of the totals that 0 would
// meet.
fn Model.unknown_stats(self, offer: Offer) -> List<Text> {
  Stat.all
    .filter(stat => not @ever_recorded.has(stat))
    .filter(stat => offer.tests.any(it => it.stat == stat and (it.exclude or it.is_met([]))))
    .map(stat => "{stat.name}")
    .sorted()
}

fn Bag.pile(self, item: Item) -> Pile? {
  if item is :potion { @potions } else { @swords }
}

fn Model.collect(edit self, player: Player, gift: Str, bag: Bag, id: Str, key: Key?) -> ModelClaim {
  for edit earlier in @claims {
    if earlier.player == player and not earlier.is_confirmed {
      earlier.keys.push(key)
      return copy earlier
    }
  }

  if key is not none and @claims.any(made => made.player == player and made.keys.has(key)) {
    fail Refusal.key_used
  }

  if not @is_offered(player, gift) { fail Refusal.no_such_mail }
  left = @left(player, gift)
  if left.is_empty() { fail Refusal.nothing_left }

  var taken = List<Item>(), slots: Int = bag.free_slots
  for (item, count) in left {
    pile = bag.pile(item) else continue
    var room: Int = pile.room
    for _ in 0..count {
      if room == 0 {
        if slots == 0 { break }
        slots -= 1
        room = pile.stack_size
      }

      room -= 1
      taken.push(item)
    }
  }

  if taken.is_empty() { fail Refusal.no_room }
  made = ModelClaim { id, player, gift, items: taken, keys: [key] }
  @claims.push(made)
  made
}

// ## Translating to the real types

fn as_items(counts: [(Item, Int)]) -> Items {
  var items: Items = Map()
  for (item, count) in counts { items[item.name] = count }
  items
}

fn ModelClaim.real(self) -> Claim {
  counts = @items.chunks_by(item => item).map(run => (run[0], run.size))
  Claim { id: @id, mailing: @gift, items: as_items(counts) }
}

fn real_key(key: Key?) -> RequestKey? { (try key).name }

fn Offer.group_id(self) -> GroupId? { (try @group).name }

fn Offer.mailing(self, id: Str) -> Mailing {
  Mailing {
    id,
    subject: "Sorry",
    items: as_items(@granted()),
    as_of: Moment.from_seconds(@date),
    conditions: @tests.map(it => Condition {
      stat: it.stat.name,
      measure: it.measure,
      at_least: it.least,
      at_most: it.most,
      since: it.since.map(time => Moment.from_seconds(time)),
      exclude: it.exclude,
    }),
    group: @group_id(),
  }
}

fn Event.report(self) -> Report {
  Report { player: @player.name, stat: @stat.name, value: @value, at: Moment.from_seconds(@time) }
}

fn Bag.inventory(self) -> Inventory {
  var inventory = Inventory { free_slots: @free_slots, stacks: Map() }
  for item in Item.all {
    pile = @pile(item) else continue
    inventory.stacks[item.name] = Stacking { stack_size: pile.stack_size, room: pile.room }
  }

  inventory
}

// ## Comparing

fn post(edit state: State, edit model: Model, id: Str, offer: Offer) {
  if model.offers.get(id) is some(earlier) {
    if (earlier.date, earlier.tests, earlier.group) != (offer.date, offer.tests, offer.group) {
      expect state.post(offer.mailing(id)) fails Refusal.id_in_use
    } else if model.recalled.has(id) {
      expect state.post(offer.mailing(id)) fails Refusal.recalled
    } else if earlier.swords_first != offer.swords_first {
      expect state.post(offer.mailing(id)) fails Refusal.order_differs
    } else {
      state.post(offer.mailing(id))
    }
  } else if offer.tests.any(
    it => (it.since else 0) > offer.date or (it.least else 0) > (it.most else 3)
  ) {
    expect state.post(offer.mailing(id)) fails Refusal.impossible
  } else if not model.unknown_stats(offer).is_empty() {
    expect state.post(offer.mailing(id)) fails Refusal.unknown_stat(model.unknown_stats(offer))
  } else {
    state.post(offer.mailing(id))
    model.offers[id] = offer
  }
}

// As a game server would, this sends a refused batch again without the players that it named.
fn record(edit state: State, edit model: Model, events: [Event]) {
  players = model.overfilled(events)
  if not players.is_empty() {
    expect state.record_all(
      events.map(event => event.report()),
      model.max_facts,
    ) fails Refusal.history_full(players)
  }

  others = events.filter(event => not players.has(event.player.name))
  state.record_all(others.map(event => event.report()), model.max_facts)
  model.events.extend(others)
  model.ever_recorded.extend(others.map(event => event.stat))
}

// The model forgets that the events were ever reported.
fn withdraw(edit state: State, edit model: Model, events: [Event]) {
  var removed = List<Event>()
  for event in model.events {
    if events.has(event) { removed.push_unique(event) }
  }

  expect state.withdraw_all(events.map(event => event.report())) == removed.size
  model.events.retain(event => not events.has(event))
}

// A refused correction is sent again without the named players, in either list.
fn correct(edit state: State, edit model: Model, wrong: [Event], right: [Event]) {
  kept = model.events.filter(event => not wrong.has(event))
  players = Model { ..model, events: kept }.overfilled(right)
  (withdrawn, recorded) = (wrong.map(it => it.report()), right.map(it => it.report()))
  if not players.is_empty() {
    expect state.correct(withdrawn, recorded, model.max_facts) fails Refusal.history_full(players)
    return correct(
      edit state,
      edit model,
      wrong.filter(event => not players.has(event.player.name)),
      right.filter(event => not players.has(event.player.name)),
    )
  }

  count = Set.of(model.events.filter(event => wrong.has(event))).size
  expect state.correct(withdrawn, recorded, model.max_facts) == count
  model.events = kept + right
  model.ever_recorded.extend(right.map(event => event.stat))
}

fn take_step(edit state: State, edit model: Model, step: Step, new_id: Str) {
  match step {
    :post(gift, offer) => post(edit state, edit model, gift.name, offer)
    :post_again(gift, swords_first) => if model.offers.get(gift.name) is some(earlier) {
      post(edit state, edit model, gift.name, Offer { ..earlier, swords_first })
    }
    :recall(gift) => if model.offers.has(gift.name) {
      state.recall(gift.name)
      model.recalled.push(gift.name)
    } else {
      expect state.recall(gift.name) fails Refusal.no_such_mailing
    }
    :record(events) => record(edit state, edit model, events)
    :withdraw(events) => withdraw(edit state, edit model, events)
    :withdraw_recent(count) => withdraw(edit state, edit model, copy model.events.last_items(count))
    :correct(count, events) =>
      correct(edit state, edit model, copy model.events.last_items(count), events)
    :collect(player, gift, bag, key) => {
      now = Moment.from_seconds(model.now)
      expected = outcome(() => model.collect(player, gift.name, bag, new_id, key).real())
      expect outcome(
        () => state.collect(player.name, gift.name, bag.inventory(), now, new_id, real_key(key))
      ) == expected
    }
    :confirm(player) => for edit made in model.claims {
      if made.player == player {
        state.confirm(player.name, made.id)
        made.is_confirmed = true
      }
    }
    :confirm_again(player) => for made in model.claims {
      if made.player != player {
        expect state.confirm(player.name, made.id) fails Refusal.no_such_claim
      } else if made.is_confirmed {
        state.confirm(player.name, made.id)
      }
    }
    :tick => model.now += 1
  }
}

type Outcome = claimed(Claim) | refused(Refusal)

fn outcome(collect: fn() -> Claim fails Refusal) -> Outcome {
  :claimed(collect() catch refusal { return :refused(refusal) })
}

// Reads every page of the player's mail.
fn check_mailbox(state: State, model: Model, player: Player) {
  expected = model.offers.keys().sorted().filter_map(id => {
    left = model.left(player, id)
    if left.is_empty() { return none }
    Mail {
      id,
      subject: "Sorry",
      body: "",
      items: as_items(left),
      group: model.offers[id].group_id(),
    }
  })

  now = Moment.from_seconds(model.now)
  var page = state.mailbox(player.name, none, now), seen = 0
  loop {
    expect page.unconfirmed == model.unconfirmed(player).map(made => made.real())
    expect page.mail == expected[seen..].first_items(50)
    seen += page.mail.size
    expect (page.next is none) == (seen == expected.size)
    if page.next is none { break }
    page = state.mailbox(player.name, page.next, now)
  }
}

// The fillers are for everyone, and their ids come between "first" and "second".
fn compare(steps: [Step], fillers: Int) {
  var state = State.new(), model = Model {}
  for n in 0..fillers {
    post(edit state, edit model, "gift-{n}", Offer { date: 2, tests: [] })
  }

  // Without these, few runs would get as far as a claim.
  opening: List<Step> = [
    :post(:first, Offer { date: 2, tests: [Test { stat: :level, least: 1, most: 2, since: 1 }] }),
    :record([Event { player: :ann, stat: :level, value: 1, time: 2 }]),
  ]

  for index, step in opening + steps {
    take_step(edit state, edit model, step, "claim-{index}")
    for player in Player.all { check_mailbox(state, model, player) }
  }
}

test "the mailboxes agree with a plain model" (steps: List<Step>) { compare(steps, fillers: 0) }

// Ann begins a gift that a late report of a higher level would have cost her.
test "they agree when late facts come after a first claim" (measure: Measure, steps: ShortRun) {
  too_high = Test { stat: :level, measure, least: 2, most: none, since: none, exclude: true }
  one_potion = Bag { free_slots: 1, potions: Pile { stack_size: 1, room: 0 }, swords: none }
  begun: List<Step> = [
    :post(:second, Offer { date: 2, tests: [too_high] }),
    :collect(:ann, :second, one_potion, none),
  ]

  compare(begun + steps, fillers: 0)
}

test "they agree when the fact that won a gift is withdrawn after a first claim" (steps: ShortRun) {
  one_potion = Bag { free_slots: 1, potions: Pile { stack_size: 1, room: 0 }, swords: none }
  begun: List<Step> = [:collect(:ann, :first, one_potion, none), :withdraw_recent(1)]
  compare(begun + steps, fillers: 0)
}

data Call { player: Player, gift: Gift, key: Key?, slots: Small, is_confirmed: Bool }

test "they agree when collections are resent, in any order" (calls: List<Call>) {
  var steps: List<Step> = [
    :record([Event { player: :anna, stat: :level, value: 1, time: 2 }]),
    :post(:second, Offer { date: 2, tests: [] }),
  ]

  for call in calls {
    bag = Bag { free_slots: call.slots, potions: Pile { stack_size: 1, room: 0 }, swords: none }
    steps.push(:collect(call.player, call.gift, bag, call.key))
    if call.is_confirmed { steps.push(:confirm(call.player)) }
  }

  compare(steps, fillers: 0)
}

test "they agree when two players have a choice of gifts" (group: Group, steps: List<Step>) {
  choice: List<Step> = [
    :record([Event { player: :anna, stat: :rank, value: 1, time: 0 }]),
    :post(:second, Offer { date: 2, tests: [], group }),
    :post(:third, Offer { date: 1, tests: [], group }),
  ]

  compare(choice + steps, fillers: 0)
}

type ShortRun = List<Step> where it.size <= 12

test "they agree when gifts come and go around the end of a page" (steps: ShortRun) {
  second: List<Step> = [:post(:second, Offer { date: 2, tests: [], swords_first: true })]
  compare(second + steps, fillers: 49)
}

test "they agree on which stats are unknown, from an empty server on" (steps: List<Step>) {
  var state = State.new(), model = Model {}
  for index, step in steps { take_step(edit state, edit model, step, "claim-{index}") }
}

test "they agree on who a batch would overfill" (batches: List<Events>, max_facts: Few) {
  var state = State.new(), model = Model { max_facts }
  for events in batches {
    record(edit state, edit model, events)
    record(edit state, edit model, events + events.reversed())
  }
}

test "they agree on the room that withdrawals make" (batches: List<Events>, max_facts: Few) {
  var state = State.new(), model = Model { max_facts }
  for events in batches {
    record(edit state, edit model, events)
    withdraw(edit state, edit model, events.first_items(1) + model.events.first_items(1))
  }
}

test "they agree on who a correction would overfill" (batches: List<Events>, max_facts: Few) {
  var state = State.new(), model = Model { max_facts }
  for events in batches {
    correct(edit state, edit model, events.first_items(1) + model.events.first_items(2), events)
  }

  // Nothing was withdrawn or recorded that the model doesn't know of.
  withdraw(edit state, edit model, batches.flat_map(events => events))
}

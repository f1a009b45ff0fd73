// Runs generated steps on the real state and on a plain model, which copies nothing from the code:
// it keeps a list of every claim, and fills an inventory one item at a time.
import ./history { Report }
import ./inventory { Inventory, Stacking }
import ./items { Items }
import ./mailings { Condition, Mailing }
import ./refusal { Refusal }
import ./state { State }

type Player = ann | bo
type Gift = first | second
type Small = Int where 0 <= it <= 3
type Few = Int where 1 <= it <= 3

// A mailing of 7 potions and 2 swords, for those whose level was in a range.
data Offer { gift: Gift, date: Small, since: Small, least: Small, most: Small }
data Bag { free_slots: Small, stack_size: Few, room: Small }

type Step =
  | post(Offer)
  | recall(Gift)
  | record(player: Player, level: Small, time: Small)
  | collect(Player, Gift, Bag)
  | confirm(Player)
  | confirm_again(Player)
  | tick

data ModelClaim {
  id: Text,
  player: Player,
  gift: Gift,
  potions: Int,
  swords: Int,
  is_confirmed: Bool = false,
}

type Model {
  now: Int = 2,
  offers: List<Offer> = [],
  recalled: List<Gift> = [],
  levels: List<(Player, Int, Int)> = [],
  claims: List<ModelClaim> = [],
}

// Returns the potions and swords that the player can still claim.
fn Model.left(self, player: Player, gift: Gift) -> (Int, Int) {
  offer = @offers.first_where(offer => offer.gift == gift) else return (0, 0)
  qualifies = @levels.any(((who, level, time)) => {
    who == player and offer.least <= level <= offer.most and offer.since <= time <= offer.date
  })

  if not qualifies or @now < offer.date or @recalled.has(gift) { return (0, 0) }
  made = @claims.filter(made => made.player == player and made.gift == gift)
  (7 - made.sum(it => it.potions), 2 - made.sum(it => it.swords))
}

fn Model.unconfirmed(self, player: Player) -> ModelClaim? {
  @claims.first_where(made => made.player == player and not made.is_confirmed)
}

fn Model.collect(edit self, player: Player, gift: Gift, bag: Bag, id: Str) -> ModelClaim? {
  if @unconfirmed(player) is some(earlier) { return earlier }
  (potions_left, swords_left) = @left(player, gift)
  var potions = 0, slots: Int = bag.free_slots, room: Int = bag.room
  while potions < potions_left and (room > 0 or slots > 0) {
    if room == 0 {
      slots -= 1
      room = bag.stack_size
    }

    room -= 1
    potions += 1
  }

  made = ModelClaim { id, player, gift, potions, swords: min(swords_left, slots) }
  if made.potions + made.swords == 0 { return none }
  @claims.push(made)
  made
}

fn counts(items: Items) -> (Int, Int) { (items.get("potion") else 0, items.get("sword") else 0) }

fn Offer.mailing(self) -> Mailing {
  Mailing {
    id: @gift.name,
    subject: "Sorry",
    items: Map.of_pairs([("potion", 7), ("sword", 2)]),
    as_of: Moment.from_seconds(@date),
    conditions: [
      Condition {
        stat: "level",
        at_least: @least,
        at_most: @most,
        since: Moment.from_seconds(@since),
      },
    ],
  }
}

fn Bag.inventory(self) -> Inventory {
  Inventory {
    free_slots: @free_slots,
    stacks: Map.of_pairs([
      ("sword", Stacking { stack_size: 1 }),
      ("potion", Stacking { stack_size: @stack_size, room: @room }),
    ]),
  }
}

fn take_step(edit state: State, edit model: Model, step: Step, new_id: Str) {
  match step {
    :post(offer) => if model.offers.any(other => other.gift == offer.gift and other != offer) {
      expect state.post(offer.mailing()) fails Refusal.id_in_use
    } else if offer.since > offer.date or offer.least > offer.most {
      expect state.post(offer.mailing()) fails Refusal.impossible
    } else {
      state.post(offer.mailing())
      model.offers.push(offer)
    }
    :recall(gift) => if model.offers.any(offer => offer.gift == gift) {
      state.recall(gift.name)
      model.recalled.push(gift)
    } else {
      expect state.recall(gift.name) fails Refusal.no_such_mailing
    }
    :record(player, level, time) => {
      at = Moment.from_seconds(time)
      state.record_all([Report { player: player.name, stat: "level", value: level, at }])
      model.levels.push((player, level, time))
    }
    :collect(player, gift, bag) => {
      expected = model.collect(player, gift, bag, new_id)
      now = Moment.from_seconds(model.now)
      made = state.collect(player.name, gift.name, bag.inventory(), now, new_id) catch _ {
        expect expected is none
        return
      }

      expect (made.id, made.mailing, counts(made.items))
        == expected.map(it => (it.id, Text(it.gift.name), (it.potions, it.swords)))
    }
    :confirm(player) => for edit made in model.claims {
      if made.player == player {
        state.confirm(player.name, made.id)
        made.is_confirmed = true
      }
    }
    :confirm_again(player) => for made in model.claims {
      if made.player != player {
        expect state.confirm(player.name, made.id) fails Refusal.no_such_claim
      } else if made.is_confirmed {
        state.confirm(player.name, made.id)
      }
    }
    :tick => model.now += 1
  }
}

test "the mailboxes agree with a plain model" (steps: List<Step>) {
  // Without these, few runs would get as far as a claim.
  opening: List<Step> = [
    :post(Offer { gift: :first, date: 2, since: 1, least: 1, most: 2 }),
    :record(:ann, 1, 2),
  ]

  var state = State.new(), model = Model {}
  for index, step in opening + steps {
    take_step(edit state, edit model, step, "claim-{index}")
    for player in Player.all {
      mailbox = state.mailbox(player.name, none, Moment.from_seconds(model.now))
      expect mailbox.unconfirmed?.id == model.unconfirmed(player)?.id
      expect mailbox.mail.map(mail => ("{mail.id}", counts(mail.items)))
        == Gift.all
          .filter(gift => model.left(player, gift) != (0, 0))
          .map(gift => (Text(gift.name), model.left(player, gift)))
    }
  }
}

// Who is offered a gift, and how much of it is left for them. `login` and `collect` both go by
// this.
part of state

// The mailing is open, its date has come, and the player hasn't chosen another of its group. Their
// stored facts qualify them for it, or they've claimed from it and could have lost it since.
spec fn State.offers(self, player: PlayerId, id: MailingId, now: Moment) -> Bool {
  posted = @mailings.row(id) else return false
  posted.status is :open
    and posted.mailing.as_of <= now
    and not @chose_another(player, id)
    and (eligibility.qualifies(@stored_history(player), posted.mailing)
      or (@claimed.row((player, id)) is not none
        and (posted.mailing.can_be_lost() or @has_lost_a_fact(player))))
}

spec fn State.group_of(self, id: MailingId) -> GroupId? { (try @mailings.row(id)).mailing.group }

spec fn State.chose_another(self, player: PlayerId, id: MailingId) -> Bool {
  @group_of(id) is some(group)
    and @chosen.row((player, group)) is some(chosen)
    and chosen.mailing != id
}

// What a player is judged by. A request reads it once, however many mailings it looks at.
data Profile { player: PlayerId, history: List<Fact>, has_lost_a_fact: Bool }

fn State.profile_of(self, player: PlayerId) -> Profile {
  claim result.player == player and @is_current(result)

  Profile { player, history: @history_of(player), has_lost_a_fact: @lost_facts.has(player) }
}

spec fn State.is_current(self, profile: Profile) -> Bool {
  @is_history_of(profile.player, profile.history)
    and profile.has_lost_a_fact == @has_lost_a_fact(profile.player)
}

// Returns the mailing, or none if it isn't on offer to this player.
fn State.offered_to(self, player: PlayerId, id: MailingId, now: Moment) -> Mailing? {
  claim (result is not none) == @offers(player, id, now)
  claim if result is some(mailing) {
    @mailings.row(id) is some(posted) and identical(mailing, posted.mailing)
  }

  posted = try @mailings.get(id)
  if @is_offered(@profile_of(player), id, posted, now) { posted.mailing } else { none }
}

fn State.is_offered(self, profile: Profile, id: MailingId, posted: Posted, now: Moment) -> Bool {
  proved require @is_current(profile) and identical(@mailings.row(id), some(posted))
  claim result == @offers(profile.player, id, now)

  player = profile.player
  mailing = posted.mailing
  proof @any_history_decides(player, profile.history, mailing)
  if posted.status is :recalled or now < mailing.as_of { return false }

  // Whoever claimed from a mailing that can't be lost is still eligible, unless they've had a fact
  // withdrawn. So most mailings need no lookup.
  is_theirs = eligibility.is_eligible(profile.history, mailing)
    or ((profile.has_lost_a_fact or mailing.can_be_lost()) and @claimed.has((player, id)))
  if not is_theirs { return false }

  group = mailing.group else return true
  chosen = @chosen.get((player, group)) else return true
  chosen.mailing == id
}

// The order in which a player's facts were read makes no difference.
proof fn State.any_history_decides(self, player: PlayerId, history: [Fact], mailing: Mailing) {
  require @is_history_of(player, history)

  claim eligibility.qualifies(history, mailing)
    == eligibility.qualifies(@stored_history(player), mailing)

  eligibility.later_facts_change_nothing(history, @stored_history(player), mailing)
}

// ## What's left

spec fn State.left_of(self, player: PlayerId, id: MailingId, item: Text) -> Int {
  granted = if @mailings.row(id) is some(posted) { count_of(posted.mailing.items, item) } else { 0 }
  granted - if @claimed.row((player, id)) is some(total) { count_of(total.items, item) } else { 0 }
}

spec fn State.has_leftovers(self, player: PlayerId, id: MailingId) -> Bool {
  any item: Text { @left_of(player, id, item) > 0 }
}

fn State.claimed_by(self, player: PlayerId, id: MailingId) -> Items {
  @claimed.get((player, id))?.items else Map()
}

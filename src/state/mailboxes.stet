// What a player sees at login.
part of state

// A mailing as a player sees it, with the items that they haven't claimed.
pub data Mail { id: MailingId, subject: Text, body: Text, items: Items, group: GroupId? }

// One page of a player's mail. If there's more, `next` is the `after` for the following page.
pub data Mailbox is Json { unconfirmed: Claim?, mail: List<Mail>, next: MailingId? }

// Works out a player's mail from their history. Nothing is saved, so a login costs no storage, and
// its time can't affect any later answer.
pub fn State.mailbox(self, player: PlayerId, after: MailingId?, now: Moment) -> Mailbox {
  // It shows the unconfirmed claim, and only what the player could still collect.
  claim result.unconfirmed == @unconfirmed.row(player)
  claim every mail in result.mail {
    @is_waiting(player, mail.id, now) and @shows_leftovers(player, mail)
  }

  // No gift from `after` to `next` is left out, so following the pages finds them all, once each.
  claim every id: MailingId {
    if @is_waiting(player, id, now) and is_on_page(id, after, result.next) {
      any mail in result.mail { mail.id == id }
    }
  }

  claim every mail in result.mail { is_on_page(mail.id, after, result.next) }
  claim every i in 1..result.mail.size { result.mail[i - 1].id < result.mail[i].id }
  claim result.mail.size <= 50
  claim if result.next is some(last) { result.mail.size == 50 and result.mail[49].id == last }

  profile = @profile_of(player)
  unconfirmed = @unconfirmed.get(player)
  var mail = List<Mail>()
  open_mailings = @mailings.all_with_key(it => it.status, Status.open.name).after(after)

  // The index has every open mailing, and the walk starts out with all of those after `after`.
  prove every id: MailingId {
    if @mailings.row(id) is some(posted) and posted.status is :open {
      @mailings.rows_with(it => it.status, Status.open.name).has(id)
    }
  }

  prove every id: MailingId {
    if @mailings.rows_with(it => it.status, Status.open.name).has(id)
        and is_on_page(id, after, none) {
      open_mailings.plan.rows.has(id)
    }
  }

  prove every id: MailingId {
    if open_mailings.plan.rows.has(id) { open_mailings.rows_left().has(id) }
  }

  for row in open_mailings {
    invariant mail.size <= page_size
    invariant every listed in mail {
      @is_waiting(player, listed.id, now) and @shows_leftovers(player, listed)
    }

    invariant every listed in mail { is_on_page(listed.id, after, none) }
    invariant every i in 1..mail.size { mail[i - 1].id < mail[i].id }
    invariant every listed in mail {
      every id: MailingId {
        if _rest.rows_left().has(id) { listed.id < id }
      }
    }

    invariant every id: MailingId {
      if @is_waiting(player, id, now) and is_on_page(id, after, none) {
        _rest.rows_left().has(id) or any listed in mail { listed.id == id }
      }
    }

    found = @mail_from(profile, row.key(), row.value(), now) else continue
    if mail.size == page_size {
      return Mailbox { unconfirmed, mail, next: mail[page_size - 1].id }
    }

    mail.push(found)
  }

  Mailbox { unconfirmed, mail, next: none }
}

// Returns none if this mailing has nothing for the player.
fn State.mail_from(self, profile: Profile, id: MailingId, posted: Posted, now: Moment) -> Mail? {
  proved require @is_current(profile) and identical(@mailings.row(id), some(posted))
  claim (result is not none) == @is_waiting(profile.player, id, now)
  claim if result is some(mail) { mail.id == id and @shows_leftovers(profile.player, mail) }

  if not @is_offered(profile, id, posted, now) { return none }
  left = items.minus(posted.mailing.items, @claimed_by(profile.player, id))
  prove every item: Text { left.has(item) == (@left_of(profile.player, id, item) > 0) }
  if left.is_empty() { return none }
  mailing = posted.mailing
  Mail { id, subject: mailing.subject, body: mailing.body, items: left, group: mailing.group }
}

spec fn State.is_waiting(self, player: PlayerId, id: MailingId, now: Moment) -> Bool {
  @offers(player, id, now) and @has_leftovers(player, id)
}

// The mail has its mailing's words and group, and just the items that the player hasn't claimed.
spec fn State.shows_leftovers(self, player: PlayerId, mail: Mail) -> Bool {
  posted = @mailings.row(mail.id) else return false
  mail.subject == posted.mailing.subject
    and mail.body == posted.mailing.body
    and mail.group == posted.mailing.group
    and every item: Text {
      count_of(mail.items, item) == max(@left_of(player, mail.id, item), 0)
    }
}

spec fn is_on_page(id: MailingId, after: MailingId?, next: MailingId?) -> Bool {
  (if after is some(earlier) { earlier < id }) and if next is some(last) { id <= last }
}

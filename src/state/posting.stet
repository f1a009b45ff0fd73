// What staff do: post, recall and list mailings.
part of state

// A login checks every mailing that hasn't been recalled.
const max_open_mailings = 1_000

// A post with an id that's in use changes nothing, so staff can retry without sending a second
// gift.
pub fn State.post(edit self, mailing: Mailing) {
  // Staff are told that it worked only if the mailing is open just as they sent it.
  claim if succeeds {
    @mailings.row(mailing.id) is some(posted)
      and posted == Posted { status: :open, mailing }
      and posted.mailing.items.entry_list() == mailing.items.entry_list()
  }

  spec earlier = (old self).mailings.row(mailing.id)
  spec open_count = (old self).mailings.rows_with(it => it.status, Status.open.name).size()

  claim match earlier {
    some(posted) => if posted.mailing != mailing {
      fails Refusal.id_in_use
    } else if posted.status is :recalled {
      fails Refusal.recalled
    } else if posted.mailing.items.entry_list() != mailing.items.entry_list() {
      fails Refusal.order_differs
    } else {
      succeeds
    }
    none => if mailing.is_impossible() {
      fails Refusal.impossible
    } else if any stat: Stat { (old self).is_unknown(stat, mailing) } {
      fails Refusal.unknown_stat(_)
    } else if open_count >= 1_000 {
      fails Refusal.too_many_open
    } else {
      succeeds and identical(@mailings.row(mailing.id), some(Posted { status: :open, mailing }))
    }
  }

  // The refusal names all of those stats and no others, once each and in order.
  claim if fails Refusal.unknown_stat(stats) {
    (every i in 1..stats.size { stats[i - 1] < stats[i] })
      and every stat: Stat { stats.has(stat) == (old self).is_unknown(stat, mailing) }
  }

  claim if fails or earlier is not none { identical(self, old self) }
  claim @changes_only_mailing(old self, mailing.id)

  if @mailings.get(mailing.id) is some(posted) {
    if posted.mailing != mailing { fail Refusal.id_in_use }
    if posted.status is :recalled { fail Refusal.recalled }
    if not posted.mailing.is_same_as(mailing) { fail Refusal.order_differs }
    return
  }

  if mailing.is_impossible() { fail Refusal.impossible }
  stats = @unknown_stats(mailing)
  if not stats.is_empty() { fail Refusal.unknown_stat(stats) }
  if @mailings.count_by(it => it.status, Status.open.name) >= max_open_mailings {
    fail Refusal.too_many_open
  }

  @mailings.insert(mailing.id, Posted { status: :open, mailing })
}

// Claims that were already made stand, since the game may have granted their items.
pub fn State.recall(edit self, id: MailingId) {
  claim match (old self).mailings.row(id) {
    some(posted) =>
      succeeds and identical(@mailings.row(id), some(Posted { ..posted, status: :recalled }))
    none => fails Refusal.no_such_mailing and @mailings.row(id) is none
  }

  claim @changes_only_mailing(old self, id)

  if not @mailings.update(id, posted => { posted.status = :recalled }) {
    fail Refusal.no_such_mailing
  }
}

spec fn State.changes_only_mailing(self, before: State, id: MailingId) -> Bool {
  identical(self, State { ..before, mailings: @mailings }) and every other: MailingId {
    other == id or identical(@mailings.row(other), before.mailings.row(other))
  }
}

pub data Listed { status: Status, mailing: Mailing }

// One page of the mailings. If there are more, `next` is the `after` for the following page.
pub data Listing is Json { mailings: List<Listed>, next: MailingId? }

pub fn State.listing(self, after: MailingId?) -> Listing {
  rows = @mailings.all().after(after).limit(page_size + 1).values()
  found = rows.map(posted => Listed { status: posted.status, mailing: posted.mailing })
  if found.size <= page_size { return Listing { mailings: found, next: none } }
  Listing { mailings: found[..page_size], next: found[page_size - 1].mailing.id }
}

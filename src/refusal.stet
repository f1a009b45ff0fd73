import ./names { PlayerId, Stat }

// Why a request was refused. The client gets the case's name and its message.
pub table Refusal | message: Str {
  forbidden       | "this token can't send that request"
  id_in_use       | "a different mailing has this id"
  recalled        | "this mailing has been recalled, and it stays recalled"
  order_differs   | "this gift is already posted, with its items in their first order"
  impossible      | "nobody could meet one of these conditions"
  too_many_open   | "the server has as many open mailings as it allows, so recall an old one"
  no_such_mailing | "no mailing has this id"
  key_used        | "a request with this key has already been answered with a claim"
  no_such_mail    | "this player has no such mail"
  nothing_left    | "this player has claimed all of this gift"
  no_room         | "nothing that's left of this gift fits the inventory"
  no_such_claim   | "this player has no such claim"
}

// A batch would take these players past the limit on facts. Its code is `history_full`.
pub data HistoryFull { players: List<PlayerId> }

// A mailing needs these stats to have been recorded, and they never were. Its code is
// `unknown_stat`.
pub data UnknownStats { stats: List<Stat> }

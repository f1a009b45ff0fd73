// Why a request was refused, which means that it changed nothing. The client gets the case's code,
// its message and any list that it holds. The errors that close a connection are in talk.stet.
import ./names { PlayerId, Stat }

pub table Refusal              | message: Str | code: Str = name {
  forbidden                    | "this token can't send that request"

  // Of `post` and `recall`
  id_in_use                    | "a different mailing has this id"
  recalled                     | "this mailing has been recalled, and it stays recalled"
  order_differs                | "this gift is already posted, with its items in their first order"
  impossible                   | "nobody could meet one of these conditions"
  unknown_stat(List<Stat>)     | "no fact about these stats has ever been recorded, so check their spelling"
  too_many_open                | "the server has as many open mailings as it allows, so recall an old one"
  no_such_mailing              | "no mailing has this id"

  // Of `record` and `withdraw`
  history_full(List<PlayerId>) | "this batch would take these players past the limit on facts, so none of it was saved"

  // Of `collect` and `confirm`
  key_used                     | "a request with this key has already been answered with a claim"
  no_such_mail                 | "this player has no such mail"
  nothing_left                 | "this player has claimed all of this gift"
  no_room                      | "nothing that's left of this gift fits the inventory"
  no_such_claim                | "this player has no such claim"
}

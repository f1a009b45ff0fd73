// Why a request was refused. The client gets the case's name and its message.
pub table Refusal | message: Str {
  forbidden       | "this token can't send that request"
  id_in_use       | "a different mailing has this id"
  recalled        | "this mailing has been recalled, and it stays recalled"
  order_differs   | "this gift is already posted, with its items in their first order"
  impossible      | "nobody could meet one of these conditions"
  too_many_open   | "the server has as many open mailings as it allows, so recall an old one"
  no_such_mailing | "no mailing has this id"
  history_full    | "one of these players has as many facts as the server keeps"
  no_such_mail    | "this player has no such mail"
  nothing_left    | "this player has claimed all of this gift"
  no_room         | "nothing that's left of this gift fits the inventory"
  no_such_claim   | "this player has no such claim"
}

// Withdrawing and recording in one request. test/corrections.py has the race at its full size, and
// test/full_histories.py has the limit on facts.
import tasks
import server/scenarios
import ../main { game, game_token, mail_ids, reconnect, send, sign_in, staff }
import ./support/checks { wait_for_earlier_writes }
import ./support/replies { empty_mailbox, error_code, is_claim, is_withdrawn, ok, withdrawn }
import ./support/requests {
  collect, correct, fact, login, noon, post, record, with_member, withdraw,
}
import ./support/setups { ban, clean, with_ban }

with scenarios

const cys_ban = ban("cy")
const earlier_ban = ban("cy", "05-19")

test "a ban can be corrected in one request, and the player stays banned" {
  with_ban(() => {
    expect staff(clean) == ok
    for (wrong, count) in [(cys_ban, 1), (cys_ban, 0), (earlier_ban, 1)] {
      expect game(correct([wrong], [earlier_ban])) == withdrawn(count)
      expect game(login("cy")) == empty_mailbox
    }
  })
}

test "a correction that records nothing is a plain withdrawal" {
  with_ban(() => {
    expect staff(clean) == ok
    expect game(correct([cys_ban], [earlier_ban])) == withdrawn(1)
    expect game(correct([cys_ban, earlier_ban], [])) == withdrawn(1)
    expect mail_ids("cy") == ["clean"]
  })
}

test "a malformed correction is refused, and neither withdraws nor records" {
  request = each(
    with_member(withdraw([cys_ban]), "record", "null"),
    correct([cys_ban], List.filled(1_001, earlier_ban)),
    with_member(record([earlier_ban]), "record", "[]"),
  )
  with_ban(() => {
    expect error_code(game(request)) == "bad_request"
    reconnect()
    expect game(withdraw([earlier_ban])) == withdrawn(0)
    expect game(withdraw([cys_ban])) == withdrawn(1)
  })
}

// ## Races and failures

test "whatever fails, a correction is saved whole or not at all, and nobody is judged on half" {
  request = correct([cys_ban], [ban("bo"), earlier_ban])
  with_ban(() => {
    expect staff(clean) == ok
    sign_in("other-game", game_token)
    (reply, collected) = simulate(() => {
      tasks.all(() => game(request), () => send("other-game", collect("cy", "clean")))
    })

    reconnect()
    if reply != withdrawn(1) { wait_for_earlier_writes() }

    expect not is_claim(collected) and game(login("cy")) == empty_mailbox
    is_saved = game(login("bo")) == empty_mailbox
    expect is_saved or reply != withdrawn(1)
    expect game(request) == withdrawn(if is_saved { 0 } else { 1 })
  })
}

// A fact of Ann's that may win her "ten" or cost her it.
type Day = Int where 1 <= it <= 3
data Points { day: Day, is_penalty: Bool }
type FewPoints = List<Points> where it.size <= 3

fn points_facts(list: [Points]) -> List<Text> {
  list.map(it => fact("ann", "points", if it.is_penalty { -10 } else { 10 }, noon("05-0{it.day}")))
}

test "during any correction, a player has the mail from before it or from after it" (
  stored: FewPoints,
  wrong: FewPoints,
  right: FewPoints,
) {
  with_ban(() => {
    expect staff(post("ten", [`{"stat":"points","measure":"total","at_least":10}`])) == ok
    expect game(record(points_facts(stored))) == ok
    sign_in("other-game", game_token)
    before = game(login("ann"))
    request = correct(points_facts(stored.first_items(1) + wrong), points_facts(right))
    (reply, seen) = simulate(only: [], () => {
      tasks.all(() => send("other-game", request), () => List.filled_by(3, _ => game(login("ann"))))
    })

    after = game(login("ann"))
    expect is_withdrawn(reply)
    expect seen.all(mailbox => mailbox == before or mailbox == after)
  })
}

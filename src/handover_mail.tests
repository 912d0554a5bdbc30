import calls { Seen }
import server/scenarios { Checkpoint, TestClient, checkpoint, kill, set_peer, start, wait }
import ./agenda
import ./arranging
import ./chat
import ./helpers {
  Village, accept_first, add_habit, agree_on, call_off_first, confirm_first, decline_first,
  first_entry, first_move, first_plan, in_march, post_item, propose_for, seen_offer, set_up_village,
  standings, suggest_time, undo_first, with_bo_confirmed_and_cy_on_hold, with_a_proposal,
}
import ./main { play }
import ./moving

with scenarios

fn mail_to(name: Str, since: Checkpoint) -> List<Text> {
  wait(1m)
  since.outgoing_calls("MAIL {name}@example.com").map(call => copy call.body)
}

test "each step is mailed to the other person, and to nobody else" {
  play(() => {
    (village, since) = (set_up_village(), checkpoint())
    propose_for(village.bo, village.kite, in_march(village.gate, 2, "08:35"))
    expect mail_to("Ann", since).map(body => body.lines()[..6].join("|")) == [
      "Bo has proposed a handover:||Kite|Gate, Tuesday, March 2 at 08:35||https://app.example/handovers",
    ]

    confirm_first(village.ann)
    expect mail_to("Bo", since)[0].starts_with("Ann has confirmed your handover")
    village.ann.send(Server.chat.send(first_plan(village.ann).value.id, "See you there"))
    expect mail_to("Bo", since)[1].starts_with("Ann has left you a message")
    call_off_first(village.bo)
    expect mail_to("Ann", since)[1].starts_with("Bo has called off")
    expect since.outgoing_calls("MAIL").size == 4
  })
}

test "a mail is sent even if the server is killed just after the change" {
  play(() => {
    (village, since) = (with_a_proposal(), checkpoint())
    decline_first(village.ann)
    kill()
    start([])
    expect mail_to("Bo", since)[0].starts_with("Ann has declined")
  })
}

// The first line of the last mail to them that doesn't say that it's out of date.
fn latest_news(name: Str, since: Checkpoint) -> Text? {
  body = try mail_to(name, since).last_where(it => not it.contains("has changed again"))
  Text(body.lines()[0])
}

test "a confirmation that's held up doesn't arrive after the handover is called off" {
  play(() => {
    (village, since) = (with_a_proposal(), checkpoint())
    set_peer("smtp", :down)
    confirm_first(village.ann)
    wait(30m)
    set_peer("smtp", :ok)
    call_off_first(village.ann)
    wait(30m)
    expect latest_news("Bo", since) == "Ann has called off this handover:"
  })
}

data Turn { goes_ahead: Bool, is_relay_down: Bool }

test "whenever the relay is down, each step is mailed, and the latest news is the last step" (
  turns: [Turn; 6],
) {
  play(() => {
    (village, since) = (set_up_village(), checkpoint())
    (ann, bo) = (village.ann, village.bo)
    var last = ("", "")
    for turn in turns {
      set_peer("smtp", if turn.is_relay_down { :down } else { :ok }, optional: true)
      match standings(ann).first() {
        some(:to_answer) if turn.goes_ahead => {
          confirm_first(ann)
          last = ("Bo", "Ann has confirmed your handover:")
        }
        some(:to_answer) => {
          decline_first(ann)
          last = ("Bo", "Ann has declined your proposal:")
        }
        some(:upcoming) => {
          call_off_first(ann)
          last = ("Bo", "Ann has called off this handover:")
        }
        else => {
          propose_for(bo, village.kite, in_march(village.gate, 4, "08:30"))
          last = ("Ann", "Bo has proposed a handover:")
        }
      }

      wait(if turn.is_relay_down { 10m } else { 1s })
    }

    set_peer("smtp", :ok, optional: true)
    wait(30m)
    expect latest_news(last.0, since) == last.1
    expect since.outgoing_calls("MAIL").size == turns.size
  })
}

test "a stranger can't flood a seller's inbox" {
  play(() => {
    (village, since) = (set_up_village(), checkpoint())
    set_peer("smtp", each(:ok, :down))
    for _ in 0..6 {
      item_id = post_item(village.ann, "Mug")
      for _ in 0..10 {
        propose_for(village.bo, item_id, in_march(village.gate, 4, "08:30"))
      }
    }

    wait(5m)
    set_peer("smtp", :ok, optional: true)
    wait(30m)
    expect mail_to("Ann", since).size == 50
  })
}

type Nudge = propose | write | take_back

test "whatever a buyer does unasked is mailed 50 times a day, and silences no other mail" (
  nudges: [Nudge; 8],
) {
  play(() => {
    (village, since) = (set_up_village(), checkpoint())
    (ann, bo, thursday) = (village.ann, village.bo, in_march(village.gate, 4, "08:30"))
    for _ in 0..6 {
      item_id = post_item(ann, "Mug")
      propose_for(bo, item_id, thursday)
      for nudge in nudges {
        entries = bo.send(Server.agenda.mine()).entries
        plan = entries.first_where(it => it.item_id == item_id)?.plan else never
        match (nudge, plan.stage) {
          (:write, :proposed) => bo.send(Server.chat.send(plan.id, "Hello?"))
          (:take_back, :proposed) => bo.send(Server.arranging.call_off(Seen.of(plan)))
          else => propose_for(bo, item_id, thursday)
        }
      }
    }

    expect mail_to("Ann", since).size == 50
    propose_for(village.cy, village.kite, in_march(village.library, 6, "11:00"))
    expect latest_news("Ann", since) == "Cy has proposed a handover:"
    agree_on(ann, bo, village.kite, in_march(village.gate, 2, "08:30"))
    call_off_first(bo)
    expect latest_news("Ann", since) == "Bo has called off this handover:"

    wait(24h)
    propose_for(bo, village.kite, thursday)
    expect latest_news("Ann", since) == "Bo has proposed a handover:"
  })
}

// ## Suggestions

test "each step with a suggestion is mailed to the other person, with both times and spots" {
  play(() => {
    Village { ann, bo, library, .. } = with_bo_confirmed_and_cy_on_hold()
    add_habit(bo, library, [6], "10:00", "11:00")
    wait(1m)
    since = checkpoint()
    for reply in ["turn down", "take back", "accept"] {
      suggest_time(ann, in_march(library, 6, "10:15"))
      wait(1m)
      match reply {
        "turn down" => bo.send(Server.moving.turn_down(first_move(bo)))
        "take back" => ann.send(Server.moving.take_back(first_move(ann)))
        else => accept_first(bo)
      }

      wait(1m)
    }

    (tuesday, saturday) = ("Gate, Tuesday, March 2 at 08:30", "Library, Saturday, March 6 at 10:15")
    both = "Kite|Present time: {tuesday}|Suggested time: {saturday}"
    suggested = "Ann has suggested another time:||{both}"
    expect mail_to("Bo", since).map(body => body.lines()[..5].join("|")) == [
      suggested,
      suggested,
      "Ann has taken back the time that they suggested:||{both}",
      suggested,
    ]

    expect mail_to("Ann", since).map(body => body.lines()[..5].join("|")) == [
      "Bo has turned down the time that you suggested:||{both}",
      "Bo has accepted the time that you suggested:||Kite|Now confirmed for: {saturday}|Instead of: {tuesday}",
    ]

    expect since.outgoing_calls("MAIL").size == 6
  })
}

type Step = suggest | accept | turn_down | take_back | confirm | call_off | propose

// Ann makes each suggestion. Returns false if the step can't be taken just now.
fn take_step(village: Village, step: Step) -> Bool {
  Village { ann, bo, gate, kite, .. } = village
  entry = first_entry(ann)
  (plan, move) = (Seen.of(entry.plan), entry.suggestion.map(it => Seen.of(it.move)))
  other_time = in_march(gate, if entry.plan.meeting.date.day == 4 { 9 } else { 4 }, "08:30")
  reply = match step {
    :suggest => ann.post_call(Server.moving.suggest(plan, other_time))
    :accept => bo.post_call(Server.moving.accept(move else return false))
    :turn_down => bo.post_call(Server.moving.turn_down(move else return false))
    :take_back => ann.post_call(Server.moving.take_back(move else return false))
    :confirm => ann.post_call(Server.arranging.confirm(plan))
    :call_off => ann.post_call(Server.arranging.call_off(plan))
    :propose => bo.post_call(Server.arranging.propose(kite, seen_offer(bo, kite), other_time))
  }

  reply.status() == 200
}

test "of all the mail that's held up, only the last step's doesn't say that it's an earlier one" {
  set_time_limit(5m)
  play(() => {
    village = with_a_proposal()
    is_confirmed = each(true, false)
    if is_confirmed { confirm_first(village.ann) }
    wait(5s)
    since = checkpoint()
    set_peer("smtp", :down)
    expect take_step(village, :suggest)
    var taken = 1
    for step in [
      each(Step.accept, :turn_down, :take_back, :confirm, :propose),
      each(Step.suggest, :accept, :confirm, :call_off),
    ] {
      if take_step(village, step) { taken += 1 }
    }

    set_peer("smtp", :ok, optional: true)
    wait(30m)
    subjects = since.outgoing_calls("MAIL").map(call => call.header("subject"))
    expect subjects.size == taken
    expect subjects.count(subject => subject == "An earlier step in your handover") == taken - 1
  })
}

test "a held-up mail about a message is overtaken by a move, and not by a suggestion" {
  play(() => {
    Village { ann, bo, gate, .. } = with_bo_confirmed_and_cy_on_hold()
    wait(5s)
    since = checkpoint()
    set_peer("smtp", :down)
    bo.send(Server.chat.send(first_plan(bo).value.id, "I may be late"))
    suggest_time(ann, in_march(gate, 4, "08:30"))
    is_moved = each(true, false)
    if is_moved { accept_first(bo) }
    wait(1m)
    set_peer("smtp", :ok)
    wait(30m)
    body = mail_to("Ann", since).first_where(it => it.contains("left you a message")) else never
    expect body.starts_with("This handover has changed again.") == is_moved
  })
}

test "a buyer's answer to a suggestion is mailed, even when they've used up the day's mail" {
  play(() => {
    (village, since) = (set_up_village(), checkpoint())
    Village { ann, bo, gate, .. } = village
    for _ in 0..5 {
      item_id = post_item(ann, "Mug")
      for _ in 0..10 { propose_for(bo, item_id, in_march(gate, 4, "08:30")) }
    }

    expect mail_to("Ann", since).size == 50
    suggest_time(ann, in_march(gate, 9, "08:30"))
    move = first_move(bo)
    bo.send(each(Server.moving.accept(move), Server.moving.turn_down(move)))
    expect mail_to("Ann", since).size == 51
  })
}

// ## Undo

test "an undo is mailed to the other person, with its time, its spot and whether it's confirmed" {
  play(() => {
    Village { ann, bo, .. } = with_a_proposal()
    (subject, news) = if each(true, false) {
      confirm_first(ann)
      ("Your handover is back on", "this handover, which is confirmed again")
    } else {
      ("A proposal is back", "this proposal, which isn't confirmed yet")
    }

    (member, name, other) = if each(true, false) { (ann, "Ann", "Bo") } else { (bo, "Bo", "Ann") }
    call_off_first(member)
    wait(1m)
    since = checkpoint()
    undo_first(member)
    expect mail_to(other, since).map(body => body.lines()[..4].join("|"))
      == ["{name} has brought back {news}:||Kite|Gate, Tuesday, March 2 at 08:30"]
    expect since.outgoing_calls("MAIL").map(call => call.header("subject")) == [subject]
  })
}

fn end_it(seller: TestClient) {
  if standings(seller) == [:upcoming] { call_off_first(seller) } else { decline_first(seller) }
}

test "of the mail that's held up around an undo, only the last step's isn't an earlier one" {
  set_time_limit(5m)
  play(() => {
    village = set_up_village()
    (ann, bo, since) = (village.ann, village.bo, checkpoint())
    set_peer("smtp", :down)
    propose_for(bo, village.kite, in_march(village.gate, 2, "08:30"))
    is_confirmed = each(true, false)
    if is_confirmed { confirm_first(ann) }
    end_it(ann)
    undo_first(ann)
    back = if is_confirmed { "Your handover is back on" } else { "A proposal is back" }
    (next, latest) = each(
      ("nothing", back),
      ("end", if is_confirmed { "A handover is off" } else { "Your proposal was declined" }),
      ("undo again", back),
      ("suggest", "Can you make another time?"),
      ("go on", if is_confirmed { "Handed over" } else { "Your handover is confirmed" }),
    )

    match next {
      "end" => end_it(ann)
      "undo again" => {
        end_it(ann)
        undo_first(ann)
      }
      "suggest" => expect take_step(village, :suggest)
      "go on" if is_confirmed => ann.send(Server.arranging.complete(first_plan(ann)))
      "go on" => confirm_first(ann)
      else => {}
    }

    wait(1m)
    set_peer("smtp", :ok)
    wait(30m)
    subjects = since.outgoing_calls("MAIL").map(call => call.header("subject"))
    expect subjects.filter(subject => subject != "An earlier step in your handover") == [latest]
  })
}

test "a held-up mail about a message isn't overtaken by an undo" {
  play(() => {
    Village { ann, bo, .. } = with_a_proposal()
    wait(5s)
    since = checkpoint()
    set_peer("smtp", :down)
    bo.send(Server.chat.send(first_plan(bo).value.id, "Does it fly?"))
    decline_first(ann)
    undo_first(ann)
    wait(1m)
    set_peer("smtp", :ok)
    wait(30m)
    expect latest_news("Ann", since) == "Bo has left you a message about this handover:"
  })
}

test "a buyer who takes proposals back and undoes that can't flood a seller's inbox" {
  play(() => {
    (Village { ann, bo, gate, .. }, since) = (set_up_village(), checkpoint())
    for minute in reverse 0..8 {
      propose_for(bo, post_item(ann, "Mug"), in_march(gate, 4, "08:3{minute}"))
      for _ in 1..=3 {
        call_off_first(bo)
        undo_first(bo)
      }
    }

    expect mail_to("Ann", since).size == 50
  })
}

import calls { Seen }
import server/scenarios { Checkpoint, checkpoint, kill, set_peer, start, wait }
import ./agenda
import ./arranging
import ./chat
import ./helpers {
  agree_on, confirm_first, first_plan, in_march, post_item, propose_for, set_up_village, standings,
  with_a_proposal,
}
import ./main { play }

with scenarios

fn mail_to(name: Str, since: Checkpoint) -> List<Text> {
  wait(1m)
  since.outgoing_calls("MAIL {name}@example.com").map(call => copy call.body)
}

test "each step is mailed to the other person, and to nobody else" {
  play(() => {
    (village, since) = (set_up_village(), checkpoint())
    propose_for(village.bo, village.kite, in_march(village.gate, 2, "08:35"))
    expect mail_to("Ann", since).map(body => body.lines()[..6].join("|")) == [
      "Bo has proposed a handover:||Kite|Gate, Tuesday, March 2 at 08:35||https://app.example/handovers",
    ]

    confirm_first(village.ann)
    expect mail_to("Bo", since)[0].starts_with("Ann has confirmed your handover")
    village.ann.send(Server.chat.send(first_plan(village.ann).value.id, "See you there"))
    expect mail_to("Bo", since)[1].starts_with("Ann has left you a message")
    village.bo.send(Server.arranging.call_off(first_plan(village.bo)))
    expect mail_to("Ann", since)[1].starts_with("Bo has called off")
    expect since.outgoing_calls("MAIL").size == 4
  })
}

test "a mail is sent even if the server is killed just after the change" {
  play(() => {
    (village, since) = (with_a_proposal(), checkpoint())
    village.ann.send(Server.arranging.decline(first_plan(village.ann)))
    kill()
    start([])
    expect mail_to("Bo", since)[0].starts_with("Ann has declined")
  })
}

// The first line of the last mail to them that doesn't say that it's out of date.
fn latest_news(name: Str, since: Checkpoint) -> Text? {
  body = try mail_to(name, since).last_where(it => not it.contains("has changed again"))
  Text(body.lines()[0])
}

test "a confirmation that's held up doesn't arrive after the handover is called off" {
  play(() => {
    (village, since) = (with_a_proposal(), checkpoint())
    set_peer("smtp", :down)
    confirm_first(village.ann)
    wait(30m)
    set_peer("smtp", :ok)
    village.ann.send(Server.arranging.call_off(first_plan(village.ann)))
    wait(30m)
    expect latest_news("Bo", since) == "Ann has called off this handover:"
  })
}

data Turn { goes_ahead: Bool, is_relay_down: Bool }

test "whenever the relay is down, each step is mailed, and the latest news is the last step" (
  turns: [Turn; 6],
) {
  play(() => {
    (village, since) = (set_up_village(), checkpoint())
    (ann, bo) = (village.ann, village.bo)
    var last = ("", "")
    for turn in turns {
      set_peer("smtp", if turn.is_relay_down { :down } else { :ok }, optional: true)
      match standings(ann).first() {
        some(:to_answer) if turn.goes_ahead => {
          confirm_first(ann)
          last = ("Bo", "Ann has confirmed your handover:")
        }
        some(:to_answer) => {
          ann.send(Server.arranging.decline(first_plan(ann)))
          last = ("Bo", "Ann has declined your proposal:")
        }
        some(:upcoming) => {
          ann.send(Server.arranging.call_off(first_plan(ann)))
          last = ("Bo", "Ann has called off this handover:")
        }
        else => {
          propose_for(bo, village.kite, in_march(village.gate, 4, "08:30"))
          last = ("Ann", "Bo has proposed a handover:")
        }
      }

      wait(if turn.is_relay_down { 10m } else { 1s })
    }

    set_peer("smtp", :ok, optional: true)
    wait(30m)
    expect latest_news(last.0, since) == last.1
    expect since.outgoing_calls("MAIL").size == turns.size
  })
}

test "a stranger can't flood a seller's inbox" {
  play(() => {
    (village, since) = (set_up_village(), checkpoint())
    set_peer("smtp", each(:ok, :down))
    for _ in 0..6 {
      item_id = post_item(village.ann, "Mug")
      for _ in 0..10 {
        propose_for(village.bo, item_id, in_march(village.gate, 4, "08:30"))
      }
    }

    wait(5m)
    set_peer("smtp", :ok, optional: true)
    wait(30m)
    expect mail_to("Ann", since).size == 50
  })
}

type Nudge = propose | write | take_back

test "whatever a buyer does unasked is mailed 50 times a day, and silences no other mail" (
  nudges: [Nudge; 8],
) {
  play(() => {
    (village, since) = (set_up_village(), checkpoint())
    (ann, bo, thursday) = (village.ann, village.bo, in_march(village.gate, 4, "08:30"))
    for _ in 0..6 {
      item_id = post_item(ann, "Mug")
      propose_for(bo, item_id, thursday)
      for nudge in nudges {
        entries = bo.send(Server.agenda.mine()).entries
        plan = entries.first_where(it => it.item_id == item_id)?.plan else never
        match (nudge, plan.stage) {
          (:write, :proposed) => bo.send(Server.chat.send(plan.id, "Hello?"))
          (:take_back, :proposed) => bo.send(Server.arranging.call_off(Seen.of(plan)))
          else => propose_for(bo, item_id, thursday)
        }
      }
    }

    expect mail_to("Ann", since).size == 50
    propose_for(village.cy, village.kite, in_march(village.library, 6, "11:00"))
    expect latest_news("Ann", since) == "Cy has proposed a handover:"
    agree_on(ann, bo, village.kite, in_march(village.gate, 2, "08:30"))
    bo.send(Server.arranging.call_off(first_plan(bo)))
    expect latest_news("Ann", since) == "Bo has called off this handover:"

    wait(24h)
    propose_for(bo, village.kite, thursday)
    expect latest_news("Ann", since) == "Bo has proposed a handover:"
  })
}

// These scenes start on data that earlier releases wrote.
import test_tabs { css }
import server/scenarios { checkpoint, kill, set_peer, start, wait }
import ./account { joined, signed_in }
import ./helpers {
  accept_first, add_habit, decline_first, first_entry, first_plan, in_march, post_item, propose_for,
  standings, suggest_time, undo_first,
}
import ./main { play_from }
import ./naming { own_name, rename }
import ./spots
import ./town { change_settings }
import ./agenda

with scenarios

// `board` has the files of the folder that the release saved in.
pub fn play_upgraded(board: [(Str, [u8])], scene: fn()) {
  paths = board.map(((name, _)) => "data/{name}")
  play_from(List.filled_by(board.size, i => (paths[i][..], board[i].1)), scene)
}

// ## The release before handovers had currencies
// That one, which saved/0002 describes, played `with_a_proposal`, and then:
// - Ann confirmed Cy's proposal for her boots, which cost $3 as the kite does.
// - A second member, annie@example.com, took the name Ann.
// - Olga became an admin, and disabled the first, who is named Admin.
// Nobody touched the settings.

const earlier_board = embed "../test/earlier_board/"

test "an earlier release's board opens, with its members and their handovers" with test_tabs {
  play_upgraded(earlier_board, () => {
    ann = signed_in("ann")
    expect standings(ann) == [:to_answer, :upcoming]
    expect ann.open_tab("/handovers").texts(css(".deal")) == ["To Bo · $3", "To Cy · $3"]
  })
}

test "an earlier release's handovers keep the currency that they showed" with test_tabs {
  play_upgraded(earlier_board, () => {
    (ann, olga) = (signed_in("ann"), signed_in("olga"))
    for currency in ["GBP", "JPY"] {
      change_settings(olga, town => town.currency = currency)
      kill()
      start([])
      expect ann.open_tab("/handovers").texts(css(".deal")) == ["To Bo · $3", "To Cy · $3"]
    }

    tab = ann.open_tab("/handovers")
    tab.click("Confirm")
    expect tab.texts(css("[aria-label=Upcoming] .deal")) == ["To Bo · $3", "To Cy · $3"]
  })
}

test "a handover that has no currency of its own keeps the one that it showed when it's moved" {
  play_upgraded(earlier_board, () => {
    (ann, bo) = (signed_in("ann"), signed_in("bo"))
    change_settings(signed_in("olga"), town => town.currency = "JPY")
    suggest_time(ann, in_march(first_plan(ann).value.meeting.spot_id, 4, "08:30"))
    accept_first(bo)
    expect standings(bo) == [:upcoming] and first_plan(bo).value.currency == "USD"
  })
}

test "an earlier release's board is still open, though nobody touched its settings" {
  play_upgraded(earlier_board, () => {
    expect not joined("Di").send(Server.town.settings()).is_invitation_only
  })
}

test "two members who already share a name carry on, until one gives it up" {
  play_upgraded(earlier_board, () => {
    (ann, annie) = (signed_in("ann"), signed_in("annie"))
    expect own_name(ann) == "Ann" and own_name(annie) == "Ann"
    gate = copy ann.send(Server.spots.list())[0].id
    add_habit(annie, gate, [4], "08:00", "09:00")
    propose_for(ann, post_item(annie, "Lamp"), in_march(gate, 4, "08:20"))
    propose_for(annie, post_item(ann, "Atlas"), in_march(gate, 4, "08:30"))
    expect standings(annie) == [:to_answer, :awaiting_seller]

    rename(annie, "ANN")
    rename(annie, "Ann K")
    expect rename(annie, "Ann") fails e and e.message.contains("already has that name")
  })
}

test "an admin who is added after the upgrade is Admin 2, and the board stays open" {
  play_upgraded(earlier_board, () => {
    kill()
    start(["ADMIN_EMAIL=pat@example.com"])
    pat = signed_in("pat")
    expect own_name(pat) == "Admin 2" and not pat.send(Server.town.settings()).is_invitation_only
  })
}

// ## The release before suggestions
// That one, which saved/0004 describes, played `with_a_proposal`. Cy then proposed March 6 at
// 11:00, Bo asked "Does it fly?", and Ann confirmed Bo's handover while the mail relay was down.

const confirmed_board = embed "../test/confirmed_board/"

test "a handover that was confirmed before the upgrade stands, and its mail is still sent" {
  play_upgraded(confirmed_board, () => {
    since = checkpoint()
    expect standings(signed_in("ann")) == [:upcoming, :on_hold]
    wait(30m)
    expect since.outgoing_calls("MAIL").map(call => call.header("subject"))
      == ["Your handover is confirmed"]
  })
}

test "a handover that was confirmed before the upgrade can be moved, ten suggestions each" {
  play_upgraded(confirmed_board, () => {
    (ann, bo) = (signed_in("ann"), signed_in("bo"))
    gate = copy first_plan(bo).value.meeting.spot_id
    for _ in 1..=10 { suggest_time(bo, in_march(gate, 9, "08:30")) }
    expect suggest_time(bo, in_march(gate, 11, "08:30")) fails e
      and e.message == "You've made 10 suggestions for this handover, which is the limit."
    suggest_time(ann, in_march(gate, 4, "08:30"))
    accept_first(bo)
    entry = first_entry(ann)
    expect entry.standing is :upcoming and entry.plan.meeting == in_march(gate, 4, "08:30")
    expect entry.messages.map(message => copy message.text) == ["Does it fly?"]
  })
}

test "a confirmation that was queued before the upgrade is an earlier step once it's been moved" {
  play_upgraded(confirmed_board, () => {
    since = checkpoint()
    set_peer("smtp", :down)
    (ann, bo) = (signed_in("ann"), signed_in("bo"))
    suggest_time(bo, in_march(first_plan(bo).value.meeting.spot_id, 4, "08:30"))
    accept_first(ann)
    set_peer("smtp", :ok, optional: true)
    wait(30m)
    expect since.outgoing_calls("MAIL Bo@example.com").map(call => call.header("subject")).sorted()
      == ["An earlier step in your handover", "Your suggestion was accepted"]
  })
}

// ## The release before Undo
// That one, which saved/0005 describes, played `with_two_proposals`. Ann confirmed Cy's, and Cy
// called it off. Ann then declined Bo's while the mail relay was down. All that was at 9:00.

const ended_board = embed "../test/ended_board/"

test "handovers that ended before the upgrade stay ended, and their mail is still sent" {
  play_upgraded(ended_board, () => {
    since = checkpoint()
    expect signed_in("ann").send(Server.agenda.mine()).entries.map(entry => entry.plan.stage)
      == [:declined, :called_off(:buyer)]
    wait(30m)
    expect since.outgoing_calls("MAIL").map(call => call.header("subject"))
      == ["Your proposal was declined"]
  })
}

test "a handover that ended before the upgrade can't be undone, but its next ending can" {
  play_upgraded(ended_board, () => {
    (ann, bo, cy) = (signed_in("ann"), signed_in("bo"), signed_in("cy"))
    for member in [copy ann, cy] {
      expect first_entry(member).undo is none
      expect undo_first(member) fails e
        and e.message == "This handover ended before the board had Undo."
    }

    entry = first_entry(bo)
    propose_for(bo, entry.item_id, entry.plan.meeting)
    decline_first(ann)
    undo_first(ann)
    expect standings(ann) == [:to_answer, :closed]
  })
}

// ## The release that took any name
// That one, which saved/0006 describes, played `set_up_village`, and then:
// - Ann took the name "Ann" with U+202E after it, and Cy took "Bo" with U+FFFC.
// - Bo's handover of her $91 "Bike", also with U+202E, was confirmed and then moved to March 2.
// - Bo added it to his calendar, and then the board's zone went from UTC to New York.

pub const misnamed_board = embed "../test/misnamed_board/"

test "names and titles that were saved with invisible characters are kept" {
  play_upgraded(misnamed_board, () => {
    expect own_name(signed_in("ann")) == "Ann\u{202e}" and own_name(signed_in("cy")) == "Bo\u{fffc}"
    entry = first_entry(signed_in("bo"))
    expect entry.standing is :upcoming and entry.plan.details.title == "Bike\u{202e}"
  })
}

test "members keep names that would now be refused, and nobody else can take them" {
  play_upgraded(misnamed_board, () => {
    (ann, bo, cy) = (signed_in("ann"), signed_in("bo"), signed_in("cy"))
    for member in [copy ann, copy bo, copy cy] { rename(member, own_name(member)) }
    expect rename(ann, "ANN\u{202e}") fails e and e.message.contains("sets the direction of text")

    rename(bo, "Bob")
    expect rename(ann, "Bo") fails e and e.message.contains("already has that name")
    expect own_name(ann) == "Ann\u{202e}" and own_name(cy) == "Bo\u{fffc}"
  })
}

// ## A release with every kind of mail
// That one, which saved/0008 describes, played `set_up_village`. The mail relay then went down, and
// Bo proposed for four of Ann's items:
// - The kite: she suggested another time, and he accepted.
// - The boots: she confirmed and suggested another time, and he turned that down.
// - The atlas: he wrote, took his proposal back, and undid that.
// - The lamp: she suggested another time.

const queued_board = embed "../test/queued_board/"

test "mail that was queued before the upgrade is sent, and knows whether it's an earlier step" {
  play_upgraded(queued_board, () => {
    since = checkpoint()
    wait(30m)
    mail = since.outgoing_calls("MAIL")
    news = mail.filter(call => call.header("subject") != "An earlier step in your handover")
    expect mail.size == 13
    expect news.map(call => call.body.lines()[..5].join("|")).sorted() == [
      "Ann has suggested another time:||Lamp|Present time: Gate, Tuesday, March 2 at 08:30|Suggested time: Gate, Thursday, March 4 at 08:40",
      "Bo has accepted the time that you suggested:||Kite|Now confirmed for: Gate, Thursday, March 11 at 08:30|Instead of: Gate, Tuesday, March 9 at 08:30",
      "Bo has brought back this proposal, which isn't confirmed yet:||Atlas|Gate, Thursday, March 4 at 08:30|",
      "Bo has left you a message about this handover:||Atlas|Gate, Thursday, March 4 at 08:30|",
      "Bo has turned down the time that you suggested:||Boots|Present time: Gate, Tuesday, March 9 at 08:30|Suggested time: Gate, Thursday, March 11 at 08:40",
    ]
  })
}

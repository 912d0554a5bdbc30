import calls { Edit }
import tasks
import test_tabs { css, open_tab }
import server/scenarios { TestClient, anonymous, checkpoint, kill, start, wait }
import ./account { join_by_form, joined, mailed_code, signed_in }
import ./main { play }
import ./people { id_of, invited }
import ./reset

const taken = "Someone already has that name. Try adding a surname or an initial."

pub fn own_name(member: TestClient) -> UserName { member.send(Server.account.me()).name }

pub fn rename(member: TestClient, name: UserName) {
  _ = member.send(Server.account.rename(Edit.of(own_name(member), name)))
}

test "names are the same if they differ only in case, accents or spaces" {
  groups: List<List<Text>> = [
    ["Ann", " ANN ", "Ánn", "A\u{301}nn", "An\u{1dc4}n", "A nn", "A\u{a0}n\tn", "A\u{200b}nn"],
    ["Ann B", "annb"],
    ["Ann B."],
    ["Anne"],
    ["\u{410}nn"],  // That's a Cyrillic letter which looks like an A.
    ["Weiß", "WEISS"],
    ["Işık", "IŞIK"],
    ["Søren", "Soren"],
    ["Νίκος", "ΝΙΚΟΣ"],
    ["कमल"],
    ["कमला"],
    ["けん", "け\u{3000}ん"],
    ["げん", "け\u{3099}ん"],
  ]

  for group in groups { expect group.all(name => key_of(name) == key_of(group[0])) }
  expect Set.of(groups.map(group => key_of(group[0]))).size == groups.size
}

test "no change of case, spacing or encoding makes a new name" (first: Text, last: Text) {
  key = key_of("{first} {last}")
  expect key_of(" {unicode.upper(first)}\u{a0} {unicode.lower(last)}") == key
  expect key_of(unicode.nfd("{first} {last}")) == key
}

// Every character that counts for nothing, from Unicode's own lists.
fn uncounted_characters() -> List<Char> {
  var found: List<Char> = ['\u{fffc}', '\u{2800}']
  for property in ["Cc", "Cf", "Default_Ignorable_Code_Point"] {
    for range in (unicode.property_ranges(property) else never).chunks(2) {
      for code in range[0]..=range[1] { found.push(Char.of(code) else never) }
    }
  }

  found
}

// The last two of these are each one letter, in two parts.
test "no character that counts for nothing makes a new name, or is a name by itself" {
  set_time_limit(2m)
  (start, end) =
    each(("", "Bo"), ("B", "o"), ("Bo", ""), ("け", "\u{3099}"), ("\u{1100}", "\u{1161}"))
  for character in uncounted_characters() {
    expect key_of("{start}{character}{end}") == key_of("{start}{end}")
    alone = UserName.of("{character}") else continue  // The type itself refuses some as blank.
    var db = State {}
    expect give(edit db, "cy", alone) fails _
  }
}

test "a member can respell their own name, but can't take another's" with scenarios, test_tabs {
  play(() => {
    (ann, bo) = (joined("Ann"), joined("Bo"))
    for name in ["Ann", " ANN ", "Ánn", "A nn", "admin"] {
      expect rename(bo, name) fails e and e.message == taken
    }

    tab = bo.open_tab("/account")
    tab.type("The name that neighbors see", "Ann")
    tab.click("Save name")
    expect tab.is_visible(taken) and own_name(bo) == "Bo"

    for name in ["BO", "Ann B"] {
      rename(bo, name)
      expect own_name(bo) == name
    }

    rename(ann, "Bo")
  })
}

test "a character that draws nothing doesn't make a new name, to rename, invite or join with"
    with scenarios {
  play(() => {
    (admin, _, cy, since) = (signed_in("admin"), joined("Bo"), joined("Cy"), checkpoint())
    anonymous().send(Server.account.join("Di", "di@example.com", "a-password", none))
    code = mailed_code("di", since)
    (name, reason) = each(
      ("Bo\u{fffc}", taken),
      ("Bo\u{fff9}", taken),
      ("Bo\u{2800}", taken),
      ("Bo\u{1}", taken),
      ("\u{3164}", "Enter a name that can be seen."),
      ("\u{2800}", "Enter a name that can be seen."),
      ("\u{202e}oB", "sets the direction of text"),
    )

    expect rename(cy, name) fails e and e.message.contains(reason)
    expect admin.send(Server.people.invite(name, "ed@example.com", :member)) fails e
      and e.message.contains(reason)
    expect anonymous().send(Server.account.join(name, "di@example.com", "a-password", code)) fails e
      and e.message.contains(reason)
    expect own_name(cy) == "Cy" and admin.send(Server.people.list()).size == 3
  })
}

test "a new name is refused if it has a character that sets a direction" with scenarios {
  play(() => {
    cy = joined("Cy")
    for name in ["Cy\u{202e}", "\u{202e}oB"] {
      expect rename(cy, name) fails e and e.message.contains("sets the direction of text")
    }

    expect own_name(cy) == "Cy"
  })
}

test "a new name is refused for each character that Unicode says sets a direction" with scenarios {
  ranges = unicode.property_ranges("Bidi_Control") else never
  play(() => {
    cy = joined("Cy")
    var count = 0
    for range in ranges.chunks(2) {
      for code in range[0]..=range[1] {
        count += 1
        expect rename(cy, "C{Char.of(code) else never}y") fails e
          and e.message.contains("sets the direction of text")
      }
    }

    expect count == 12
  })
}

test "an initial makes a new name, and a Persian name can have U+200C in it" with scenarios {
  play(() => {
    (_, cy) = (joined("Bo"), joined("Cy"))
    for name in ["Bo B.", "علی\u{200c}رضا"] {
      rename(cy, name)
      expect own_name(cy) == name
    }
  })
}

test "an invited or a disabled account holds its name, and a withdrawn one doesn't" with scenarios {
  play(() => {
    (admin, bo, (_, di_id)) = (signed_in("admin"), joined("Bo"), invited("di"))
    admin.send(Server.people.set_disabled(di_id, true))
    admin.send(Server.people.invite("Cy", "cy@example.com", :member))
    for name in ["Cy", "Di"] { expect rename(bo, name) fails e and e.message == taken }
    admin.send(Server.people.withdraw(id_of(admin, "cy")))
    rename(bo, "Cy")
  })
}

test "a second Ann isn't invited, but Cy can be invited again" with scenarios, test_tabs {
  play(() => {
    (admin, _, since) = (signed_in("admin"), joined("Ann"), checkpoint())
    tab = admin.open_tab("/people")
    tab.type("Their name", "Ann")
    tab.type("Their email", "annie@example.com")
    tab.click("Invite")
    wait(1m)
    expect tab.is_visible(taken)
    expect since.outgoing_calls("MAIL").is_empty() and admin.send(Server.people.list()).size == 2

    for count in 1..=2 {
      admin.send(Server.people.invite("Cy", "cy@example.com", :member))
      wait(1m)
      expect since.outgoing_calls("MAIL").size == count
    }

    // This is refused, so it doesn't end Cy's link.
    expect admin.send(Server.people.invite("Ann", "cy@example.com", :member)) fails e
      and e.message == taken
    anonymous().send(Server.reset.set_password(mailed_code("cy", since), "a-password"))
    expect own_name(signed_in("cy")) == "Cy"
  })
}

test "a visitor learns that a name is taken only with a valid code, and then chooses another"
    with scenarios, test_tabs {
  play(() => {
    rename(joined("annie"), "Ann")
    guessing = Server.account.join("Ann", "ann@example.com", "a-password", "k7qm-2x9d-ht4b")
    expect anonymous().send(guessing) fails e and e.message.contains("That code is wrong")

    tab = open_tab("/")
    join_by_form(tab, "Ann")
    expect tab.is_visible(taken)
    tab.type("Name", "Ann K")
    tab.click("Join")
    expect tab.texts(css(".own-name")) == ["Ann K"]
  })
}

test "of a rename, an invitation and a join that race for a name, exactly one gets it"
    with scenarios {
  play(() => {
    (admin, bo, since) = (signed_in("admin"), joined("Bo"), checkpoint())
    anonymous().send(Server.account.join("Zoë", "zoe@example.com", "a-password", none))
    code = mailed_code("zoe", since)
    racers = [
      bo.new_call(Server.account.rename(Edit.of("Bo", "Zoe"))),
      admin.new_call(Server.people.invite("ZOE", "cy@example.com", :member)),
      anonymous().new_call(Server.account.join("Zoë", "zoe@example.com", "a-password", code)),
    ]

    simulate(only: [], () => {
      replies = tasks.map_index(3, i => racers[i].send())
      expect replies.count(reply => reply.status() == 200) == 1
      expect replies.count(reply => reply.contains(taken)) == 2
    })
  })
}

test "each admin who is added by ADMIN_EMAIL gets the first name that's free" with scenarios {
  play(() => {
    rename(joined("Bo"), "admin3")
    for (address, name) in [("olga", "Admin 2"), ("pat", "Admin 4")] {
      kill()
      start(["ADMIN_EMAIL={address}@example.com"])
      expect own_name(signed_in(address)) == name
    }
  })
}

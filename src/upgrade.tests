// These scenes start on data that an earlier release wrote, the one that saved/0002 describes. It
// played `with_a_proposal`, and then:
// - Ann confirmed Cy's proposal for her boots, which cost $3 as the kite does.
// - A second member, annie@example.com, took the name Ann.
// - Olga became an admin, and disabled the first, who is named Admin.
// Nobody touched the settings.
import test_tabs { css }
import server/scenarios { kill, start }
import ./account { joined, signed_in }
import ./helpers { standings }
import ./main { play_from }
import ./town { change_settings }

with scenarios

const journal_0: [u8] = embed "../test/earlier_board/state.0"
const journal_1: [u8] = embed "../test/earlier_board/state.1"
const journal_end: [u8] = embed "../test/earlier_board/state.end"

fn play_upgraded(scene: fn()) {
  play_from(
    [("data/state.0", journal_0), ("data/state.1", journal_1), ("data/state.end", journal_end)],
    scene,
  )
}

test "an earlier release's board opens, with its members and their handovers" with test_tabs {
  play_upgraded(() => {
    ann = signed_in("ann")
    expect standings(ann) == [:to_answer, :upcoming]
    expect ann.open_tab("/handovers").texts(css(".deal")) == ["To Bo · $3", "To Cy · $3"]
  })
}

test "an earlier release's handovers keep the currency that they showed" with test_tabs {
  play_upgraded(() => {
    (ann, olga) = (signed_in("ann"), signed_in("olga"))
    for currency in ["GBP", "JPY"] {
      change_settings(olga, town => town.currency = currency)
      kill()
      start([])
      expect ann.open_tab("/handovers").texts(css(".deal")) == ["To Bo · $3", "To Cy · $3"]
    }
  })
}

test "an earlier release's board is still open, though nobody touched its settings" {
  play_upgraded(() => {
    expect not joined("Di").send(Server.town.settings()).is_invitation_only
  })
}

import test_tabs { css }
import server/scenarios { anonymous, kill, start }
import ../share/examples { seeing, who_sees }
import ./account { joined }
import ./main { play }
import ./people { invited }

test "a pattern is added once, even if it's sent again after the server is killed" with scenarios {
  play(() => {
    (ann, _) = invited("ann", :apprentice)
    same_call = ann.with_header("idempotency-key", "k1")
    id = same_call.send(Server.patterns.add(seeing()))
    kill()
    start([])
    expect same_call.send(Server.patterns.add(seeing())) == id
    expect ann.send(Server.patterns.list()).size == 1
  })
}

test "a pattern that has a problem isn't saved" with scenarios {
  play(() => {
    (ann, _) = invited("ann", :apprentice)
    expect ann.send(Server.patterns.add(Wording { ..seeing(), topic: " " })) fails e
      and (e.field, e.message) == ("topic", "Fill this in.")
    expect ann.send(Server.patterns.list()).is_empty()
  })
}

test "learners, newcomers and visitors can't read or write patterns" with scenarios {
  play(() => {
    for outsider in [invited("lee", :learner).0, joined("mal")] {
      expect outsider.send(Server.patterns.list()) fails e and e.kind is :forbidden
      expect outsider.send(Server.patterns.add(seeing())) fails e and e.kind is :forbidden
    }

    expect anonymous().send(Server.patterns.list()) fails e and e.kind is :signed_out
  })
}

test "patterns are listed newest first" with scenarios, test_tabs {
  play(() => {
    (ann, _) = invited("ann", :apprentice)
    for wording in [seeing(), who_sees()] { _ = ann.send(Server.patterns.add(wording)) }
    expect ann.open_tab("/patterns").texts(css("main li .english"))
      == ["[2] the [1].", "I see a [1]."]
  })
}

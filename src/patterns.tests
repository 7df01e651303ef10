import server/scenarios { anonymous, kill, start }
import ../share/examples { bear, cat, dog, in_topic, seeing }
import ../share/wording { Spelling }
import ./account { joined, signed_in }
import ./main { play }
import ./people { invited }
import ./team { Team }
import ./approvals

test "a pattern is added once, even if it's sent again after the server is killed" with scenarios {
  play(() => {
    (ann, _) = invited("ann", :apprentice)
    same_call = ann.with_header("idempotency-key", "k1")
    id = same_call.send(Server.patterns.add(seeing()))
    kill()
    start([])
    expect same_call.send(Server.patterns.add(seeing())) == id
    expect ann.send(Server.patterns.list()).size == 1
  })
}

test "a pattern that has a problem isn't saved" with scenarios {
  play(() => {
    (ann, _) = invited("ann", :apprentice)
    expect ann.send(Server.patterns.add(Wording { ..seeing(), topic: " " })) fails e
      and (e.field, e.message) == ("topic", "Fill this in.")
    expect ann.send(Server.patterns.list()).is_empty()
  })
}

test "a soft hyphen is accepted in a topic, and refused in syllabary" with scenarios {
  play(() => {
    team = Team()
    hyphenated = in_topic("Ani\u{AD}mals", seeing())
    expect team.sheet(team.add(hyphenated)).version.wording == hyphenated
    expect team.add(seeing([Spelling { ..dog, syllabary: "Ꭹ\u{AD}Ꮯ" }])) fails e
      and e.message == "There's an invisible character after “Ꭹ”. Take it out."
  })
}

test "learners, newcomers and visitors can't read or write patterns" with scenarios {
  play(() => {
    for outsider in [invited("lee", :learner).0, joined("mal")] {
      expect outsider.send(Server.patterns.list()) fails e and e.kind is :forbidden
      expect outsider.send(Server.patterns.add(seeing())) fails e and e.kind is :forbidden
    }

    expect anonymous().send(Server.patterns.list()) fails e and e.kind is :signed_out
  })
}

test "a word that's added, respelled or put back waits, and the rest stay approved" with scenarios {
  play(() => {
    team = Team()
    id = team.add(seeing())
    team.approve_pattern(id, :everyone)
    team.update(id, seeing([bear, dog, cat]))
    expect team.standings(id) == [:waiting, :for_public, :for_public]
    team.update(id, seeing([dog, Spelling { ..cat, english: "kitten" }]))
    expect team.standings(id) == [:for_public, :waiting]
    team.update(id, seeing([dog, cat]))
    expect team.standings(id) == [:for_public, :waiting]
  })
}

test "changing the sentence or its topic puts everything back to waiting" with scenarios {
  play(() => {
    (team, wording) = (Team(), seeing())
    id = team.add(wording)
    for edited in [
      Wording { ..wording, topic: "Edna says so" },
      Wording { ..wording, frame: Spelling { ..wording.frame, syllabary: "[1] ᏥᎪᏩᏘᎭ!" } },
      Wording { ..wording, frame: Spelling { ..wording.frame, phonetics: "[1] jigowatiha." } },
      Wording { ..wording, frame: Spelling { ..wording.frame, english: "I ate a [1]." } },
    ] {
      team.update(id, wording)
      team.approve_pattern(id, :everyone)
      team.update(id, edited)
      expect team.standings(id) == [:waiting, :waiting]
    }
  })
}

test "an approval is refused if the pattern was edited after she looked" with scenarios {
  play(() => {
    team = Team()
    id = team.add(seeing())
    (version, second) = (team.version(id), team.seen(id, 1))
    team.update(id, seeing([dog, bear]))
    for call in [
      Server.approvals.approve_pattern(version, :everyone),
      Server.approvals.approve(id, second, :everyone),
    ] {
      expect team.elder.send(call) fails e and e.code == "changed_elsewhere"
    }

    expect team.standings(id) == [:waiting, :waiting]
  })
}

test "deleting a pattern and writing it again doesn't undo a rejection or a hold" with scenarios {
  play(() => {
    team = Team()
    first = team.add(seeing([dog, cat]))
    team.approve_pattern(first, :classroom)
    team.reject(first, 0)
    team.delete(first)
    second = team.add(seeing([dog, cat, bear]))
    team.approve_pattern(second, :everyone)
    expect team.standings(second) == [:rejected, :for_class, :for_public]
  })
}

test "only its author, an elder or a coordinator can edit or delete a pattern" with scenarios {
  play(() => {
    (team, (bo, _)) = (Team(), invited("Bo", :apprentice))
    id = team.add(seeing())
    editing = Server.patterns.update(id, Edit.of(seeing(), seeing([bear])))
    deleting = Server.patterns.delete(team.version(id))
    expect bo.send(editing) fails e and e.message.contains("someone else's pattern")
    expect bo.send(deleting) fails e and e.message.contains("someone else's pattern")

    _ = team.elder.send(editing)
    expect team.sheet(id).author == "Ann"
    expect team.apprentice.send(editing) fails e and e.code == "changed_elsewhere"
    expect team.apprentice.send(deleting) fails e and e.code == "changed_elsewhere"
    signed_in("admin").send(Server.patterns.delete(team.version(id)))
    expect team.sheet(id) fails e and e.message == "That pattern has been deleted."
  })
}

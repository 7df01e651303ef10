import server/saved_state
import server/scenarios { TestClient, anonymous, wait }
import ../share/examples { bear, cat, dog, horse, in_topic, seeing, some_pairs }
import ./account { joined, signed_in }
import ./approvals
import ./direct { plan_of, sheet_of }
import ./lesson { Lesson, rename_as, told }
import ./main { play }
import ./people { invited }
import ./roles { Role }
import ./team { Team, browsed }
import ./collection

with scenarios

test "a topic's patterns take the new name, and keep their authors, words and pairs" {
  play(() => {
    (lesson, admin) = (Lesson(), signed_in("admin"))
    (before, seen) = (lesson.sheets(), told(admin, "Anmals", " Pets "))
    expect seen.value == Plan {
      from: "Anmals",
      to: "Pets",
      moving: [lesson.by_ann, lesson.by_bo],
      approved: 0,
      is_merge: false,
    }

    admin.send(Server.topics.rename(seen))

    after = lesson.sheets()
    expect after[..2].map(sheet => (sheet.author, sheet.version.wording))
      == [("Ann", in_topic("Pets", seeing())), ("Bo", in_topic("Pets", some_pairs()))]
    expect after[0].changed_at > before[0].changed_at and after[2..] == before[2..]
    expect lesson.bo.send(Server.patterns.topics()) == ["Animals", "Pets", "animals"]
  })
}

test "two topics become one, and the patterns that were there are left as they were" {
  play(() => {
    lesson = Lesson()
    if each(false, true) { lesson.team.approve_pattern(lesson.well_named, :everyone) }
    (before, seen) = (lesson.sheets(), told(lesson.team.elder, "animals", "Animals"))
    expect (seen.value.moving, seen.value.approved, seen.value.is_merge)
      == ([lesson.lower_case], 0, true)
    lesson.team.elder.send(Server.topics.rename(seen))
    expect lesson.topics() == ["Anmals", "Anmals", "Animals", "Animals"]
    expect lesson.sheets()[..3] == before[..3]
  })
}

test "the new name follows the editor's rules, and the same name changes nothing" {
  play(() => {
    (lesson, admin) = (Lesson(), signed_in("admin"))
    lesson.team.approve_pattern(lesson.by_ann, :everyone)
    (before, plan) = (lesson.sheets(), told(admin, "Anmals", "Pets").value)
    for (to, message) in [
      (Text(""), "Fill this in."),
      (Text(" \u{a0} "), "Fill this in."),
      ("Ꮳ".repeat(41), "Keep this to 40 characters."),
      (
        Text("Animals\u{200B}"),
        "There's an invisible character after “Animals”: a zero-width space. Take it out.",
      ),
    ] {
      expect told(admin, "Anmals", to) fails e and (e.field, e.message) == ("to", message)
      expect admin.send(Server.topics.rename(Seen.of(Plan { ..plan, to }))) fails e
        and e.message == message
    }

    rename_as(admin, "Anmals", "Anmals ")
    expect lesson.sheets() == before

    longest = "Ꮳ".repeat(40)
    rename_as(admin, "Anmals", longest)
    expect lesson.topics() == [longest, longest, "Animals", "animals"]
  })
}

test "a rename is refused if one pattern has left the topic and another has joined" {
  play(() => {
    (lesson, admin) = (Lesson(), signed_in("admin"))
    (team, seen) = (lesson.team, told(admin, "Anmals", "Pets"))
    lesson.bo.send(Server.patterns.delete(team.version(lesson.by_bo)))
    ids = [
      copy lesson.by_ann,
      lesson.bo.send(Server.patterns.add(in_topic("Anmals", seeing([cat])))),
    ]
    expect admin.send(Server.topics.rename(seen)) fails e and e.code == "changed_elsewhere"
    expect ids.all(id => team.sheet(id).version.wording.topic == "Anmals")
    rename_as(admin, "Anmals", "Pets")
    expect ids.all(id => team.sheet(id).version.wording.topic == "Pets")
  })
}

type Meanwhile = joined | left | name_taken | approved | word_added | other_topic_approved

test "a rename is refused just when what they were told is no longer so" {
  play(() => {
    (lesson, admin) = (Lesson(), signed_in("admin"))
    (team, seen) = (lesson.team, told(admin, "Anmals", "Pets"))
    meanwhile = each(Meanwhile.all)
    match meanwhile {
      :joined => team.update(lesson.well_named, in_topic("Anmals", seeing([horse])))
      :left => team.update(lesson.by_ann, seeing())
      :name_taken => team.update(lesson.well_named, in_topic("Pets", seeing([horse])))
      :approved => team.approve(lesson.by_ann, 0, :classroom)
      :word_added => team.update(lesson.by_ann, in_topic("Anmals", seeing([dog, cat, bear])))
      :other_topic_approved => team.approve_pattern(lesson.well_named, :everyone)
    }

    before = lesson.sheets()
    if meanwhile is :word_added | :other_topic_approved {
      admin.send(Server.topics.rename(seen))
      expect team.sheet(lesson.by_ann).version.wording
        == in_topic("Pets", before[0].version.wording)
    } else {
      expect admin.send(Server.topics.rename(seen)) fails e and e.code == "changed_elsewhere"
      expect lesson.sheets() == before
    }
  })
}

test "whoever renames, approved sentences wait again, and rejections and holds stay" {
  play(() => {
    lesson = Lesson()
    (team, renamer) = (lesson.team, each(copy lesson.team.elder, signed_in("admin")))
    for id in [lesson.by_bo, lesson.well_named] { team.approve_pattern(id, :everyone) }
    team.approve(lesson.by_ann, 0, :classroom)
    team.reject(lesson.by_ann, 1)
    looked = team.version(lesson.by_ann)
    expect told(renamer, "Anmals", "Pets").value.approved == 5
    rename_as(renamer, "Anmals", "Pets")
    expect browsed(team.apprentice) == ["I see a horse."]
    expect team.elder.send(Server.approvals.approve_pattern(looked, :everyone)) fails e
      and e.code == "changed_elsewhere"

    // The old name doesn't bring them back.
    rename_as(renamer, "Pets", "Anmals")
    expect team.standings(lesson.by_ann) == [:waiting, :rejected]
    team.approve_pattern(lesson.by_ann, :everyone)
    expect team.standings(lesson.by_ann) == [:for_class, :rejected]
    expect browsed(anonymous()) == ["I see a horse."]
  })
}

test "a pattern that this release wouldn't save is named, and stops the rename" {
  var db = State {}, tx = saved_state.fake_tx("edna", Moment.epoch(), Role.elder.rank())
  db.patterns.insert("1", Private("ann", Pattern {
    wording: seeing([dog, dog]),
    changed_at: tx.now,
  }))

  expect rename(edit db, edit tx, Seen.of(plan_of(db, "Animals", "Pets"))) fails calls.CallError(e)
    and e.message == "“I see a [1].” has a mistake. Correct it in the editor first."
}

test "a topic that was saved with an invisible character keeps its approvals, and can be renamed" {
  wording = in_topic("Animals\u{200B}", seeing())
  var db = State {}
  db.patterns.insert("1", Private("ann", Pattern { wording, changed_at: Moment.epoch() }))
  direct.approve_pattern(edit db, "1", :everyone)
  expect Set.of(collection.cards_for(db, Role.newcomer.rank()).map(card => card.sentence))
    == Set.of(sentences_of(wording))

  direct.rename(edit db, :edna, wording.topic, "Animals")
  expect sheet_of(db, "1").version.wording == seeing()
}

test "nobody else can rename a topic, even one that has only their own patterns" {
  play(() => {
    lesson = Lesson()
    (before, seen) = (lesson.sheets(), told(lesson.team.elder, "animals", "Pets"))
    for other in [copy lesson.team.apprentice, invited("Lee", :learner).0, joined("mal")] {
      expect told(other, "animals", "Pets") fails e and e.kind is :forbidden
      expect other.send(Server.topics.rename(seen)) fails e and e.kind is :forbidden
    }

    expect anonymous().send(Server.topics.rename(seen)) fails e and e.kind is :signed_out
    expect lesson.sheets() == before
  })
}

// Several people acting at the same moment, and a server that fails partway through a decision.
import calls { Edit, Seen }
import tasks
import server/scenarios { anonymous, kill, start }
import ../share/examples { bear, cat, dog, in_topic, seeing, some_pairs, ticking, who_sees }
import ../share/standing { Audience }
import ./account { signed_in }
import ./approvals
import ./lesson { Lesson, told }
import ./main { play }
import ./patterns
import ./people { invited }
import ./rejections
import ./team { Team, browsed }
import ./topics

with scenarios

test "in a race, an approval takes in neither a new word nor a rejected sentence" {
  set_time_limit(120s)
  play(() => {
    (team, (ola, _)) = (Team(), invited("Ola", :elder))
    id = team.add(seeing())
    sheet = team.sheet(id)
    simulate(only: [], () => {
      statuses = tasks.map_index(3, turn => match turn {
        0 => team.elder.post_call(
          Server.approvals.approve_pattern(Seen.of(sheet.version), :everyone)
        ).status()
        1 => team.apprentice.post_call(
          Server.patterns.update(id, Edit.of(seeing(), seeing([dog, cat, bear])))
        ).status()
        else => ola.post_call(Server.rejections.reject([sheet.lines[0].sentence], "")).status()
      })

      expect statuses[1] == 200 and statuses[2] == 200
      expect browsed(anonymous()) == if statuses[0] == 200 { ["I see a cat."] } else { [] }
    })
  })
}

test "in a race, an approval takes in no pair that's being ticked, and keeps none that's unticked" {
  set_time_limit(120s)
  play(() => {
    team = Team()
    id = team.add(some_pairs())
    approving = Server.approvals.approve_pattern(team.version(id), :everyone)
    edited = ticking(some_pairs(), [(0, 1), (0, 2), (1, 2), (2, 0)])
    editing = Server.patterns.update(id, Edit.of(some_pairs(), edited))
    simulate(only: [], () => {
      statuses = tasks.map_index(2, turn => match turn {
        0 => team.elder.post_call(approving).status()
        else => team.apprentice.post_call(editing).status()
      })

      still_ticked: List<Text> = ["I see the bear.", "I want the dog.", "You see the dog."]
      expect statuses[1] == 200
      expect browsed(anonymous()) == if statuses[0] == 200 { still_ticked } else { [] }
    })
  })
}

test "of two elders who decide at once, one is told, and the other's decision stands" {
  set_time_limit(120s)
  play(() => {
    team = Team()
    elders = [copy team.elder, invited("Ola", :elder).0]
    id = team.add(seeing([dog]))
    seen = team.version(id)
    simulate(only: [], () => {
      is_saved = tasks.map_index(2, turn => {
        audience = if turn == 0 { Audience.classroom } else { Audience.everyone }
        elders[turn].post_call(Server.approvals.approve_pattern(seen, audience)).status() == 200
      })

      expect is_saved[0] != is_saved[1]
      expect team.standings(id) == [if is_saved[0] { :for_class } else { :for_public }]
    })
  })
}

test "a rejection is saved whole or not at all, even if the server crashes or its disk fails" {
  set_time_limit(120s)
  play(() => {
    team = Team()
    (first, second) = (team.add(seeing([dog])), team.add(who_sees([dog])))
    for id in [copy first, second] { team.approve_pattern(id, :everyone) }
    rejecting = Server.rejections.reject([team.sheet(first).lines[0].sentence], "")
    was_confirmed = simulate(() => {
      team.elder.send(rejecting) catch _ { return false }
      true
    })

    kill()
    start([])

    is_rejected = team.standings(first) == [:rejected]
    expect is_rejected or not was_confirmed
    expect browsed(anonymous()).size == if is_rejected { 1 } else { 3 }
  })
}

test "in a race, a rename moves just the patterns that were counted, and carries no approval over" {
  set_time_limit(120s)
  play(() => {
    (lesson, admin) = (Lesson(), signed_in("admin"))
    (team, sheet) = (lesson.team, lesson.team.sheet(lesson.by_ann))
    renaming = Server.topics.rename(told(admin, "Anmals", "Pets"))
    approving = Server.approvals.approve_pattern(Seen.of(sheet.version), :everyone)
    joining =
      Edit.of(team.sheet(lesson.lower_case).version.wording, in_topic("Anmals", seeing([bear])))
    simulate(only: [], () => {
      is_saved = tasks.map_index(
        3,
        turn => 200 == match turn {
          0 => admin.post_call(renaming).status()
          1 => team.elder.post_call(approving).status()
          else =>
            team.apprentice.post_call(Server.patterns.update(lesson.lower_case, joining)).status()
        },
      )

      topic = if is_saved[0] { "Pets" } else { "Anmals" }
      expect is_saved[2] and is_saved[0] != is_saved[1]
      expect lesson.topics() == [topic, topic, "Animals", "Anmals"]
      expect browsed(anonymous()).size == if is_saved[1] { 2 } else { 0 }
    })
  })
}

test "a rename is saved whole or not at all, even if the server crashes or its disk fails" {
  set_time_limit(120s)
  play(() => {
    lesson = Lesson()
    for id in [lesson.by_ann, lesson.by_bo] { lesson.team.approve_pattern(id, :everyone) }
    renaming = Server.topics.rename(told(lesson.team.elder, "Anmals", "Pets"))
    was_confirmed = simulate(() => {
      lesson.team.elder.send(renaming) catch _ { return false }
      true
    })

    kill()
    start([])

    is_renamed = lesson.topics()[0] == "Pets"
    topic = if is_renamed { "Pets" } else { "Anmals" }
    expect is_renamed or not was_confirmed
    expect lesson.topics() == [topic, topic, "Animals", "animals"]
    expect browsed(anonymous()).size == if is_renamed { 0 } else { 7 }
  })
}

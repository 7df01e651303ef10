// Four patterns whose topics need renaming, and the calls that rename one.
import calls { Seen }
import server/scenarios { TestClient, wait }
import ../share/examples { bear, horse, in_topic, seeing, some_pairs }
import ./patterns
import ./people { invited }
import ./review { Sheet }
import ./team { Team }
import ./topics { Plan }

// Bo is a second apprentice. The rest are the patterns' ids.
pub data Lesson {
  team: Team,
  bo: TestClient,
  by_ann: Text,      // in "Anmals"
  by_bo: Text,       // in "Anmals"
  well_named: Text,  // in "Animals"
  lower_case: Text,  // in "animals"
}

pub fn Lesson.new() -> Lesson {
  (team, (bo, _)) = (Team(), invited("Bo", :apprentice))
  by_ann = team.add(in_topic("Anmals", seeing()))
  by_bo = bo.send(Server.patterns.add(in_topic("Anmals", some_pairs())))
  well_named = team.add(in_topic("Animals", seeing([horse])))
  lower_case = team.add(in_topic("animals", seeing([bear])))
  wait(1m)
  Lesson { team, bo, by_ann, by_bo, well_named, lower_case }
}

pub fn Lesson.sheets(self) -> List<Sheet> {
  [@by_ann, @by_bo, @well_named, @lower_case].map(id => @team.sheet(id))
}

pub fn Lesson.topics(self) -> List<Text> { @sheets().map(sheet => sheet.version.wording.topic) }

// What this person would be told before confirming.
pub fn told(client: TestClient, from: Str, to: Str) -> Seen<Plan> {
  Seen.of(client.send(Server.topics.plan(from, to)))
}

pub fn rename_as(client: TestClient, from: Str, to: Str) {
  client.send(Server.topics.rename(told(client, from, to)))
}

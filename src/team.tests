// An apprentice and an elder, with the calls that their pages would make, and what others then see.
import calls { Edit, Seen }
import server/scenarios { TestClient }
import ../share/examples { bear, cat, dog, horse, seeing, who_sees }
import ../share/standing { Audience, Standing }
import ../share/wording { Wording }
import ./approvals
import ./collection
import ./hand_backs
import ./patterns
import ./people { invited }
import ./rejections { Reference, Remark }
import ./review { Entry, Sheet, Version }

pub data Team { apprentice: TestClient, elder: TestClient }

pub fn Team.new() -> Team {
  Team { apprentice: invited("Ann", :apprentice).0, elder: invited("Edna", :elder).0 }
}

pub fn Team.add(self, wording: Wording) -> Text { @apprentice.send(Server.patterns.add(wording)) }

pub fn Team.update(self, id: Str, wording: Wording) {
  _ = @apprentice.send(Server.patterns.update(id, Edit.of(@sheet(id).version.wording, wording)))
}

pub fn Team.delete(self, id: Str) { @apprentice.send(Server.patterns.delete(@version(id))) }

pub fn Team.sheet(self, id: Str) -> Sheet { @elder.send(Server.review.sheet(id)) }

pub fn Team.standings(self, id: Str) -> List<Standing> {
  @sheet(id).lines.map(line => line.status.standing)
}

// The whole pattern, as it stands now.
pub fn Team.version(self, id: Str) -> Seen<Version> { Seen.of(@sheet(id).version) }

// The sentence at this position, as it stands now.
pub fn Team.seen(self, id: Str, position: Int) -> Seen<List<Entry>> {
  Seen.of([@sheet(id).lines[position].entry()])
}

pub fn Team.approve(self, id: Str, position: Int, audience: Audience) {
  @elder.send(Server.approvals.approve(id, @seen(id, position), audience))
}

pub fn Team.approve_pattern(self, id: Str, audience: Audience) {
  @elder.send(Server.approvals.approve_pattern(@version(id), audience))
}

pub fn Team.undo(self, id: Str, position: Int) {
  @elder.send(Server.approvals.withdraw(id, @seen(id, position)))
}

pub fn Team.hand_back(self, id: Str, note: Remark) {
  @elder.send(Server.hand_backs.hand_back(@version(id), note))
}

pub fn Team.reject(self, id: Str, position: Int, reason: Remark = "") {
  @elder.send(Server.rejections.reject([@sheet(id).lines[position].sentence], reason))
}

pub fn Team.rejection(self, id: Str, position: Int) -> Seen<List<Reference>> {
  Seen.of([@sheet(id).lines[position].rejection else panic("it isn't rejected")])
}

pub fn Team.take_back(self, id: Str, position: Int) {
  @elder.send(Server.rejections.take_back(@rejection(id, position)))
}

// Two sentences are public, two are for class, and one is waiting.
pub fn Team.fill_collection(self) {
  id = @add(seeing([dog, cat, bear]))
  for position in [0, 1] { @approve(id, position, :everyone) }
  @approve_pattern(@add(who_sees([horse])), :classroom)
}

// The English of each sentence that's on this reader's first page.
pub fn browsed(reader: TestClient, topic: Str = "", search: Str = "") -> List<Text> {
  results = reader.send(Server.collection.browse(topic, search, 1))
  results.cards.map(card => card.sentence.spelling.english)
}

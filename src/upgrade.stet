// Brings up to date the data that was saved before there were keeps.
import server/rules
import ../share/sentences { Sentence, sentences_of }
import ../share/wording { Wording }
import ./access { Insider }
import ./ids
import ./keeps
import ./roles { Role }
import ./state { State, database }

pub fn run() {
  if database.state().has_keeps { return }
  database.change(rules.no_caller(), (db, _) => add_keeps(edit db))
}

fn add_keeps(edit db: State) {
  insider = access.insider(Role.coordinator.rank())
  for id in db.patterns.keys_in(:all) {
    all_ticked = Wording { ..insider.pattern(db, id).1.wording, pairs: none }
    kept = sentences_of(all_ticked).filter(sentence => may_be_kept(db, insider, id, sentence))
    keeps.set(edit db, id, kept, are_kept: true)
  }

  db.has_keeps = true
}

// That data doesn't say which of a text's sentences she chose, so this takes any that she may have.
fn may_be_kept(db: State, insider: Insider, pattern_id: Str, sentence: Sentence) -> Bool {
  key = ids.approval_key(pattern_id, sentence)
  holders = db.holds.get(key.0) else []
  is_for_class = db.approvals.get(key) is some(row) and insider.open(row).audience is :classroom
  holders.has(:by_itself) or (is_for_class and not holders.has(:pattern(pattern_id)))
}

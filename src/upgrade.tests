import calls { Seen }
import server/store
import ../share/examples { cat, dog, he_sees, horse, she_sees, who_sees }
import ../share/standing { Audience, Standing }
import ./approvals
import ./history { save }
import ./patterns
import ./review { Sheet }
import ./topics

fn sheet_of(db: State, id: Str) -> Sheet {
  review.sheet_of(db, access.insider(Role.elder.rank()), id)
}

fn approve(edit db: State, id: Text, position: Int, audience: Audience) {
  seen = Seen.of([sheet_of(db, id).lines[position].entry].list())
  expect save(edit db, :edna, (draft, tx) => {
    approvals.approve(edit draft, edit tx, id, seen, audience)
  })
}

fn approve_all(edit db: State, id: Str, audience: Audience) {
  seen = Seen.of(sheet_of(db, id).version)
  expect save(edit db, :edna, (draft, tx) => {
    approvals.approve_pattern(edit draft, edit tx, seen, audience)
  })
}

test "what she kept for class before there were keeps stays there through a rename" {
  var db = State {}, id = ""
  expect save(edit db, :ann, (draft, tx) => {
    id = patterns.add(edit draft, edit tx, who_sees([dog, cat, horse], [he_sees, she_sees]))
  })

  // The dog's text is opened before the upgrade, and the cat's after it. The horse is only for
  // class with its pattern.
  approve_all(edit db, id, :classroom)
  for position in [1, 3] { approve(edit db, id, position, :classroom) }
  approve(edit db, id, 0, :everyone)
  db.keeps = store.Table()

  before = sheet_of(db, id).lines.map(line => line.entry.standing)
  expect save(edit db, :lee, (draft, _) => add_keeps(edit draft))
  expect sheet_of(db, id).lines.map(line => line.entry.standing) == before
  approve(edit db, id, 2, :everyone)

  seen = Seen.of(topics.plan_in(db, "Seeing", "Animals"))
  expect save(edit db, :cora, (draft, tx) => topics.rename(edit draft, edit tx, seen))
  expect sheet_of(db, id).lines.map(line => line.entry.is_kept)
    == [false, true, false, true, false, false]
  approve_all(edit db, id, :everyone)
  expect sheet_of(db, id).lines.map(line => line.entry.standing)
    == List.filled(4, Standing.for_class) + [:for_public, :for_public]
}

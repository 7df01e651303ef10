import server/store
import ../share/examples { cat, dog, he_sees, horse, she_sees, who_sees }
import ../share/standing { Standing }
import ./direct { approve, approve_pattern, save, sheet_of }

test "what she kept for class before there were keeps stays there through a rename" {
  var db = State {}
  id = direct.add(edit db, who_sees([dog, cat, horse], [he_sees, she_sees]))

  // The dog's text is opened before the upgrade, and the cat's after it. The horse is only for
  // class with its pattern.
  approve_pattern(edit db, id, :classroom)
  for position in [1, 3] { approve(edit db, id, position, :classroom) }
  approve(edit db, id, 0, :everyone)
  db.keeps = store.Table()

  before = sheet_of(db, id).lines.map(line => line.status.standing)
  expect save(edit db, :lee, (draft, _) => add_keeps(edit draft))
  expect sheet_of(db, id).lines.map(line => line.status.standing) == before
  approve(edit db, id, 2, :everyone)

  direct.rename(edit db, :cora, "Seeing", "Animals")
  expect sheet_of(db, id).lines.map(line => line.status.is_kept)
    == [false, true, false, true, false, false]
  approve_pattern(edit db, id, :everyone)
  expect sheet_of(db, id).lines.map(line => line.status.standing)
    == List.filled(4, Standing.for_class) + [:for_public, :for_public]
}

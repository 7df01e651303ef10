// Works out what to show of a pattern, from where its sentences stand.
import ../../share/sample { sample, topped_up }
import ../../share/sentences { choices }
import ../../share/wording { Blank, Spelling, Wording }
import ../../src/review { Line, Sheet }

pub fn sample_lines(sheet: Sheet) -> List<Line> {
  left = sheet.lines.filter(line => line.entry.standing is not :rejected).map(line => line.pick)
  picks = topped_up(sample(choices(sheet.wording, :first), choices(sheet.wording, :second)), left)
  picks.filter_map(pick => sheet.lines.first_where(line => line.pick == pick))
}

// Whether a pattern that has approved sentences is still waiting for its first with this word.
pub fn is_unapproved(sheet: Sheet, blank: Blank, position: Int) -> Bool {
  with_word = sheet.lines.filter(line => line.pick.position(blank) == position)
  sheet.lines.any(line => line.entry.standing.is_approved())
    and with_word.any(line => line.entry.standing is :waiting)
    and not with_word.any(line => line.entry.standing.is_approved())
}

pub fn added_words(before: Wording, after: Wording) -> List<Spelling> {
  Blank.all.flat_map(blank => {
    known = before.words(blank).map(word => word.spelling)
    after.words(blank).map(word => word.spelling).filter(spelling => not known.has(spelling))
  })
}

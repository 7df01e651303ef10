// Chooses the lines of a pattern's two samples, from where its sentences stand.
import ../../share/sample { ordinary_sample, sample, topped_up }
import ../../share/sentences { Pick, are_all_picks, is_made, pairs_every_word, picks_of }
import ../../src/review { Line, Sheet }

// What an elder reads in place of all of a pattern's sentences.
pub fn sample_lines(sheet: Sheet) -> List<Line> {
  spec firsts = sheet.version.wording.first_words.size
  spec seconds = sheet.version.wording.second_words.size

  spec is_whole = is_saved(sheet)

  claim every line in result { sheet.lines.has(line) }
  claim if is_whole {
    every line in result { is_made(sheet.version.wording, line.pick) }
  }

  claim if is_whole {
    every word in 0..firsts {
      any line in result { line.pick.first == word }
    }
  }

  claim if is_whole {
    every word in 0..seconds {
      any line in result { line.pick.second == word }
    }
  }

  // She reads each word that she could still approve in a sentence that hasn't been rejected.
  claim if is_whole {
    every line in sheet.lines {
      if is_left(line) {
        (any shown in result { is_left(shown) and shown.pick.first == line.pick.first })
          and any shown in result { is_left(shown) and shown.pick.second == line.pick.second }
      }
    }
  }

  // With every pair ticked it starts as long as the longer list. At most two more are added for
  // each of those that it starts with that's rejected.
  spec start = sample(sheet.version.wording, picks_of(sheet.version.wording)).size
  claim if is_whole and sheet.version.wording.pairs is none { start == max(firsts, seconds) }
  claim if is_whole {
    start <= result.size
      and result.size <= start + 2 * result[..start].count(line => not is_left(line))
  }

  left = picks_left(sheet.lines)
  picks = ordinary_sample(sheet.version.wording, left)
  lines = lines_at(sheet.lines, picks)

  prove if is_whole { lines.map(line => line.pick) == picks }
  prove if is_whole {
    every line in lines { left.has(line.pick) == is_left(line) }
  }

  prove if is_whole {
    every pick in picks {
      if left.has(pick) {
        any line in lines { line.pick == pick and is_left(line) }
      }
    }
  }

  lines
}

// A new pair of old words could miss that sample, so in a pattern that's partly approved she starts
// with this one. It's empty for any other pattern.
pub fn waiting_sample(sheet: Sheet) -> List<Pick> {
  spec is_partly_approved = any line in sheet.lines {
    line.status.standing is :for_class | :for_public
  }

  claim every pick in result { is_waiting_at(sheet, pick) }
  claim if not is_partly_approved { result.is_empty() }
  claim if is_saved(sheet) and is_partly_approved { shows_waiting_words(sheet, result) }

  if not sheet.lines.any(line => line.status.standing.is_approved()) { return [] }
  waiting = sheet.lines.filter(line => line.status.standing is :waiting)
  sample(sheet.version.wording, waiting.map(line => line.pick))
}

// Drops none that she's been shown of the waiting sentences, and makes up for any that were
// rejected. One that she has approved still shows its words.
pub fn made_up_for(sheet: Sheet, shown: [Pick]) -> List<Pick> {
  claim result[..shown.size] == shown
  claim every pick in result[shown.size..] { is_waiting_at(sheet, pick) }
  claim if shown.size > 0 { shows_waiting_words(sheet, result) }

  // So approving one brings in no other.
  claim if shows_waiting_words(sheet, shown) { result == shown }

  if shown.is_empty() { return [] }
  left = sheet.lines.filter(line => match line.status.standing {
    :waiting => true
    :for_class | :for_public => shown.has(line.pick)
    :rejected => false
  })

  topped_up(shown, left.map(line => line.pick))
}

// review.sheet_of claims this of its lines, and the rest is true of any pattern that has no
// problems.
spec fn is_saved(sheet: Sheet) -> Bool {
  are_all_picks(sheet.version.wording, sheet.lines.map(line => line.pick))
    and sheet.version.wording.first_words.size > 0
    and pairs_every_word(sheet.version.wording)
}

spec fn is_waiting_at(sheet: Sheet, pick: Pick) -> Bool {
  any line in sheet.lines { line.pick == pick and line.status.standing is :waiting }
}

// Each word of a waiting sentence is in one that's shown and hasn't been rejected.
spec fn shows_waiting_words(sheet: Sheet, shown: [Pick]) -> Bool {
  every line in sheet.lines {
    if line.status.standing is :waiting {
      (any other in sheet.lines {
        shown.has(other.pick) and is_left(other) and other.pick.first == line.pick.first
      })
        and any other in sheet.lines {
          shown.has(other.pick) and is_left(other) and other.pick.second == line.pick.second
        }
    }
  }
}

fn picks_left(lines: [Line]) -> List<Pick> {
  claim every pick in result { lines.map(line => line.pick).has(pick) }
  claim if lines.map(line => line.pick).all_distinct(pick => pick) {
    every line in lines { result.has(line.pick) == is_left(line) }
  }

  lines.filter(line => line.status.standing is not :rejected).map(line => line.pick)
}

pub fn lines_at(lines: [Line], picks: [Pick]) -> List<Line> {
  claim every line in result { lines.has(line) }
  claim if every pick in picks { lines.map(line => line.pick).has(pick) } {
    result.map(line => line.pick) == picks
  }

  picks.filter_map(pick => lines.first_where(line => line.pick == pick))
}

spec fn is_left(line: Line) -> Bool { line.status.standing is not :rejected }

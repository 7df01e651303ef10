// The ways that Cherokee is shown.
import ../../share/sentences { Pick, picks_of }
import ../../share/wording { Blank, Pair, Script, Spelling, Word, Wording }

// A word or a sentence, on three lines.
pub view Spelled(spelling: Spelling) {
  <div class="spelled">
    <p class="syllabary" lang="chr">{spelling.syllabary}</p>
    <p class="phonetics" lang="chr-Latn">{spelling.phonetics}</p>
    <p class="english">{spelling.english}</p>
  </div>
}

// A pattern's sentence, with its first pair of words in the blanks. Many frames are little but
// blanks, and would all look alike without.
pub view Frame(wording: Wording) {
  live pick = picks_of(wording).first() else panic("a saved pattern makes a sentence")

  <div class="spelled">
    <p class="syllabary" lang="chr">
      <FrameLine wording={wording} pick={@pick} script={:syllabary}/>
    </p>
    <p class="phonetics" lang="chr-Latn">
      <FrameLine wording={wording} pick={@pick} script={:phonetics}/>
    </p>
    <p class="english"><FrameLine wording={wording} pick={@pick} script={:english}/></p>
  </div>
}

view FrameLine(wording: Wording, pick: Pick, script: Script) {
  for i, piece in pieces_of(wording.frame.in_script(script)) key i {
    match piece {
      :text(text) => "{text}"
      :blank(blank) => <span class="blank blank-{blank.name}">
        {wording.words(blank).get(pick.position(blank))?.spelling.in_script(script) else ""}
      </span>
    }
  }
}

// These pairs, with a line for each word of the first list that's in any. `is_brief` names what a
// word lacks, if it has nearly all of the other list.
pub view PairList(wording: Wording, pairs: List<Pair>, is_brief: Bool = false) {
  <ul class="pair-list">
    for first in wording.first_words key first.id {
      seconds = wording.second_words.filter(second => pairs.has(Pair {
        first: first.id,
        second: second.id,
      }))
      if seconds.is_empty() { continue }
      <li>
        <strong>{wording.name_of(:first, first)}</strong>
        " with {if is_brief { in_brief(wording, seconds) } else { names_of(wording, seconds) }}"
      </li>
    }
  </ul>
}

fn in_brief(wording: Wording, partners: [Word]) -> Text {
  rest = wording.second_words.filter(word => not partners.has(word))
  if rest.is_empty() { return "every word" }
  has_most = 4 * partners.size > 3 * wording.second_words.size
  if has_most { "every word but {names_of(wording, rest)}" } else { names_of(wording, partners) }
}

fn names_of(wording: Wording, seconds: [Word]) -> Text {
  seconds.map(second => wording.name_of(:second, second)).join(", ")
}

type Piece = text(Text) | blank(Blank)

// A saved line has square brackets only round its blanks' numbers.
fn pieces_of(line: Str) -> List<Piece> {
  var pieces = List<Piece>()
  for i, part in line.replace("]", "[").split('[').list() {
    is_number = i % 2 == 1
    pieces.push(
      if is_number {
        :blank(if part == "1" { :first } else { :second })
      } else {
        :text(part)
      }
    )
  }

  pieces
}

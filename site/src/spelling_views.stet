// The ways that Cherokee is shown.
import ../../share/wording { Blank, Spelling }

// A word or a sentence, on three lines.
pub view Spelled(spelling: Spelling) {
  <div class="spelled">
    <p class="syllabary" lang="chr">{spelling.syllabary}</p>
    <p class="phonetics" lang="chr-Latn">{spelling.phonetics}</p>
    <p class="english">{spelling.english}</p>
  </div>
}

// The same for a pattern's sentence, with its blanks drawn as gaps.
pub view Frame(frame: Spelling) {
  <div class="spelled">
    <p class="syllabary" lang="chr"><WithBlanks line={frame.syllabary}/></p>
    <p class="phonetics" lang="chr-Latn"><WithBlanks line={frame.phonetics}/></p>
    <p class="english"><WithBlanks line={frame.english}/></p>
  </div>
}

pub view BlankMark(blank: Blank) {
  <span class="blank blank-{blank.name}" lang="en">"{blank.number}"</span>
}

view WithBlanks(line: Str) {
  for i, piece in pieces_of(line) key i {
    match piece {
      :text(text) => "{text}"
      :blank(blank) => <BlankMark blank={blank}/>
    }
  }
}

type Piece = text(Text) | blank(Blank)

// A saved line has square brackets only round its blanks' numbers.
fn pieces_of(line: Str) -> List<Piece> {
  var pieces = List<Piece>()
  for i, part in line.replace("]", "[").split('[').list() {
    is_number = i % 2 == 1
    pieces.push(
      if is_number {
        :blank(if part == "1" { :first } else { :second })
      } else {
        :text(part)
      }
    )
  }

  pieces
}

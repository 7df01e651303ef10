// All of a pattern's sentences. An elder can search for a word, tick its sentences, and decide on
// them together.
import calls
import fields
import extra/data_table { DataTable, FilterOption }
import widgets/dialog
import ../../share/standing { Audience, Standing }
import ../../src/approvals
import ../../src/review { Line, Sheet }
import ./decisions { TakeBackButton, entries_of }
import ./rejecting
import ./standing_views { Marks, StandingBadge, has_held_text }

data Row { id: Text, syllabary: Text, phonetics: Text, english: Text, standing: Standing }

Row is fields.Fields

fn id_of(line: Line) -> Text { "{line.pick.first}-{line.pick.second}" }

fn row_for(line: Line) -> Row {
  spelling = line.sentence.spelling
  Row {
    id: id_of(line),
    syllabary: spelling.syllabary,
    phonetics: spelling.phonetics,
    english: spelling.english,
    standing: line.status.standing,
  }
}

pub view SentenceTable(sheet: Sheet, can_decide: Bool) {
  live standings = Standing.all.map(it => FilterOption { value: it.name, label: it.label })
  live columns = [
    data_table.column("syllabary", "Syllabary", cell_class: "wrap"),
    data_table.column("phonetics", "Phonetics", cell_class: "wrap"),
    data_table.column("english", "English", cell_class: "wrap"),
    data_table.column("standing", "Standing", options: @standings, searchable: false),
  ]
  live table =
    data_table.table(sheet.lines.map(row_for), row => row.id, @columns, selectable: can_decide)
  live ticked = sheet.lines.filter(line => @table.selected.has(id_of(line)))

  <DataTable table={@table} label="All sentences">
    view cell(row, field) {
      match field {
        "syllabary" => <span class="syllabary" lang="chr">{row.syllabary}</span>
        "standing" => {
          <StandingBadge standing={row.standing}/>
          if sheet.lines.first_where(line => id_of(line) == row.id) is some(line) {
            <Marks status={line.status}/>
            if has_held_text(line) { <small>" Kept for class before"</small> }
          }
        }
        else => "{@table.cell_text(row, field)}"
      }
    }
  </DataTable>
  if can_decide and not @ticked.is_empty() {
    <TickedButtons
      pattern_id={sheet.version.id}
      ticked={@ticked}
      on.done={@table.clear_selection()}
    />
  }
}

view TickedButtons(pattern_id: Text, ticked: List<Line>, on.done) {
  live unrejected = entries_of(ticked.filter(line => line.rejection is none))
  live rejected = ticked.filter_map(line => line.rejection)
  live decision = calls.deciding_on(@unrejected)

  fn approve(audience: Audience) {
    if audience is :everyone {
      for_class = @unrejected.count(entry => entry.status.is_meant_for_class())
      corrected = @unrejected.count(entry => entry.status.is_correction)
      var said = List<Text>()
      if for_class > 0 {
        said.push("That includes {for_class} that you've kept for class until now.")
      }

      if corrected > 0 {
        said.push("It includes {corrected} that you rejected before a correction.")
      }

      question = "Let anyone on the web read {@unrejected.size.with_noun("sentence", "sentences")}?"
      if not await dialog.confirm(question, said.join(" "), accept: "Yes, approve") { return }
    }

    await Server.approvals.approve(pattern_id, @decision.seen, audience)
    await on.done()
  }

  <div class="card row ticked">
    <strong>"{ticked.size} ticked"</strong>
    if not @unrejected.is_empty() {
      <button class="choice is-for_class" on.click={await approve(:classroom)}>"Class only"</button>
      <button class="choice is-for_public" on.click={await approve(:everyone)}>"Public"</button>
      <button
        class="choice is-rejected"
        on.click={
          rejecting.ask(@unrejected.map(entry => entry.sentence))
          on.done()
        }
      >
        "Reject"
      </button>
    }
    if @unrejected.any(entry => entry.status.standing.is_approved()) {
      <button
        class="ghost"
        on.click={
          await Server.approvals.withdraw(pattern_id, @decision.seen)
          await on.done()
        }
      >
        "Undo approval"
      </button>
    }
    if not @rejected.is_empty() {
      <TakeBackButton name="the ticked rejections" rejections={@rejected}>
        "Take back rejection"
      </TakeBackButton>
    }
  </div>
}

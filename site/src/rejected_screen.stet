// Every rejected text, including those whose patterns have gone.
import locale
import extra/data_table { DataTable }
import ../../src/account
import ../../src/rejections
import ./decisions { TakeBackButton }
import ./layout { Layout, may }
import ./spelling_views { Spelled }

view RejectedScreen() at "/rejected" in Layout {
  live listed = await Server.rejections.list()
  live me = await Server.account.me()
  live columns = [
    data_table.column("spelling.english", "Sentence", cell_class: "wrap", also_shows: [
      "spelling.syllabary", "spelling.phonetics",
    ]),
    data_table.column("reason", "Reason", cell_class: "wrap"),
    data_table.column("elder", "By"),
    data_table.column("made_at", "Date", searchable: false),
    data_table.actions_column("Actions", width: 130),
  ]
  live table =
    data_table.table(@listed, row => row.reference.text_id, @columns, default_sort: "-made_at")

  <title>"Rejected"</title>
  <header>
    <hgroup>
      <h1>"Rejected"</h1>
      <p>"No pattern can bring these back, however it spaces, punctuates or translates them."</p>
    </hgroup>
  </header>
  <DataTable table={@table} label="Rejected sentences" empty="Nothing has been rejected.">
    view cell(row, field) {
      match field {
        "spelling.english" => <Spelled spelling={row.spelling}/>
        "made_at" => if locale.local_date(row.made_at) is some(day) { "{locale.date(day)}" }
        "actions" => if may(@me, :decide) {
          <TakeBackButton name={row.spelling.english} rejections={[row.reference]}>
            "Take back"
          </TakeBackButton>
        }
        else => "{@table.cell_text(row, field)}"
      }
    }
  </DataTable>
}

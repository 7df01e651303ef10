// Choosing which words go together, through the editor.
import test_tabs { BrowserTab, css }
import server/scenarios { anonymous, wait }
import ../share/examples {
  bear, cat, dog, horse, i_see, i_want, seeing, some_pairs, ticking, twelve_by_twelve, who_sees,
  you_see,
}
import ../share/wording { Spelling }
import ./main { play }
import ./screens { type_frame, type_word }
import ./team { Team, browsed }

with scenarios, test_tabs

fn editing(team: Team, id: Str) -> BrowserTab { team.apprentice.open_tab("/patterns/{id}/edit") }

fn made_by(team: Team, id: Str) -> List<Text> {
  team.sheet(id).lines.map(line => line.sentence.spelling.english)
}

fn ticked_count(tab: BrowserTab) -> Int { tab.count(css(".pairs td input:checked")) }

test "a new pattern starts with every pair, and a word's pairs can be changed at once" {
  play(() => {
    team = Team()
    tab = team.apprentice.open_tab("/new-pattern")
    type_frame(tab, "Seeing", who_sees().frame)
    for i, word in [dog, cat, bear] { type_word(tab, 1, i + 1, word) }
    expect not tab.is_visible("Which words go together")
    for i, word in [i_see, you_see, i_want] { type_word(tab, 2, i + 1, word) }
    expect ticked_count(tab) == 9

    for box in ["Every word with You see", "Every word with I want"] { tab.click(box) }
    expect ticked_count(tab) == 3 and not tab.is_checked("dog with every word")
    tab.click("dog with every word")
    expect tab.is_checked("dog with I want") and not tab.is_checked("cat with I want")
    tab.click("Send to the elder")
    expect made_by(team, tab.address().replace("/patterns/", "")) == [
      "I see the dog.", "You see the dog.", "I want the dog.", "I see the cat.", "I see the bear.",
    ]
  })
}

test "pairs stay with their words, and a word that has none is named" {
  play(() => {
    team = Team()
    id = team.add(some_pairs())
    tab = editing(team, id)
    type_word(tab, 1, 4, horse)
    expect ticked_count(tab) == 5
    tab.click("Save")
    expect tab.texts(css(".field-error")) == ["Every word needs a pair. Tick one for “horse”."]

    tab.type("English for word 3 of list 1", "")
    tab.click("horse with I want")
    tab.type("English for word 3 of list 1", "black bear")
    tab.click("Remove word 2 of list 1")
    tab.click("Save")
    made: List<Text> = [
      "I see the dog.",
      "You see the dog.",
      "I want the dog.",
      "I see the black bear.",
      "I want the horse.",
    ]
    expect made_by(team, id) == made

    tab.click("Edit")
    tab.click("Remove word 1 of list 2")
    tab.click("Save")
    expect tab.texts(css(".field-error")) == ["Every word needs a pair. Tick one for “black bear”."]
    expect made_by(team, id) == made
  })
}

test "a new word goes with every word once no pair is unticked, however that came about" {
  play(() => {
    team = Team()
    id = team.add(ticking(who_sees([dog, cat]), [(0, 0), (0, 1), (1, 0)]))
    tab = editing(team, id)
    tab.click(each("cat with You see", "Remove word 2 of list 1", "Remove word 2 of list 2"))
    row = tab.count(css(".words-first .word-row input[lang=chr]")) + 1
    type_word(tab, 1, row, bear)
    expect tab.is_checked("bear with every word")
    tab.click("Save")
    expect team.sheet(id).version.wording.pairs is none and made_by(team, id).has("I see the bear.")
  })
}

test "unticking warns of the approval that it ends, and ticking again doesn't bring that back" {
  play(() => {
    team = Team()
    id = team.add(some_pairs())
    team.approve_pattern(id, :everyone)
    tab = editing(team, id)
    tab.click("dog with I see")
    expect tab.has_text(css(".alert"), "takes 1 approved sentence away")
    tab.click("Save")
    expect browsed(anonymous()).size == 4

    tab.click("Edit")
    tab.click("dog with I see")
    expect tab.count(css(".alert")) == 0
    tab.click("Save")
    expect team.standings(id)[..2] == [:waiting, :for_public] and browsed(anonymous()).size == 4
  })
}

test "unticking a pair and ticking it again before saving is no edit" {
  play(() => {
    team = Team()
    id = team.add(each(some_pairs(), who_sees()))
    tab = editing(team, id)
    for _ in 0..2 { tab.click("dog with I see") }
    tab.click("Save")
    expect tab.address() == "/patterns/{id}" and team.sheet(id).version.revision == 1
  })
}

test "unsent ticks outlast a reload, and Cancel drops them" {
  play(() => {
    team = Team()
    id = team.add(each(some_pairs(), who_sees()))
    tab = editing(team, id)
    before = ticked_count(tab)
    tab.click("dog with I see")
    type_word(tab, 1, 4, Spelling { ..horse, english: "pony" })
    tab.click("pony with You see")
    wait(2s)
    tab.reload()
    expect not tab.is_checked("dog with I see") and tab.is_checked("pony with You see")
    expect ticked_count(tab) == before and team.sheet(id).version.revision == 1
    tab.click("Cancel")
    tab.click("Edit")
    expect tab.is_checked("dog with I see")
  })
}

test "a new pattern's ticks outlast a reload too" {
  play(() => {
    tab = Team().apprentice.open_tab("/new-pattern")
    type_word(tab, 1, 1, dog)
    for i, word in [i_see, you_see] { type_word(tab, 2, i + 1, word) }
    tab.click("dog with You see")
    wait(2s)
    tab.reload()
    expect tab.is_checked("dog with I see") and not tab.is_checked("dog with You see")
  })
}

test "when two people change the ticks at once, the second is asked whose to keep" {
  play(() => {
    team = Team()
    id = team.add(some_pairs())
    (ann, edna) = (editing(team, id), team.elder.open_tab("/patterns/{id}/edit"))
    ann.click("cat with You see")
    edna.click("bear with I want")
    ann.click("Save")
    wait(2s)
    for _ in 0..2 { edna.click("Save") }
    expect team.sheet(id).version.wording == some_pairs([(1, 1)])
    is_mine = each(true, false)
    edna.click(if is_mine { "Keep mine" } else { "Use theirs" })
    edna.click("Save")
    expect team.sheet(id).version.wording == some_pairs([if is_mine { (2, 2) } else { (1, 1) }])
  })
}

test "the boxes work by keyboard" {
  play(() => {
    team = Team()
    tab = editing(team, team.add(some_pairs()))
    tab.focus("dog with every word")
    for key in ["tab", "down", "right", "space"] { tab.press(key) }
    expect tab.is_focused("cat with You see") and tab.is_checked("cat with You see")
    for key in ["right", "right", "up", "up", "up", "space"] { tab.press(key) }
    expect tab.is_focused("Every word with I want") and tab.is_checked("bear with I want")
  })
}

test "on a phone, 12 words by 12 fit the width, and each box is large enough to tap" {
  set_time_limit(120s)
  play(() => {
    team = Team()
    id = team.add(twelve_by_twelve())
    team.approve_pattern(id, :everyone)
    tab = editing(team, id)
    tab.resize(390, 800)
    boxes = tab.bounding_boxes(css(".pairs label"))
    expect boxes.size == 168 and not tab.overflows_horizontally(css("html"))
    expect boxes.all(box => box.width >= 44 and box.height >= 44 and box.x + box.width <= 390)

    for n in 1..=12 {
      tab.click("thing {n} with every word")
      tab.click("thing {n} with Verb {n}")
    }

    expect tab.has_text(css(".alert"), "takes 132 approved sentences away")
    tab.click("Save")
    expect team.standings(id) == List.filled(12, :for_public)
  })
}

test "on a phone, the refusal that names one of 12 words by 12 is on the screen" {
  set_time_limit(120s)
  play(() => {
    team = Team()
    tab = editing(team, team.add(twelve_by_twelve()))
    tab.resize(390, 800)
    tab.click("thing 6 with every word")
    expect tab.is_visible("Ticked: 132 of 144.")
    tab.click("Save")
    wait(2s)
    refusal = tab.bounding_box(css(".pairs .field-error", showing: "“thing 6”"))
    expect 50 < refusal.y and refusal.y + refusal.height < tab.bounding_box(css("nav")).y
  })
}

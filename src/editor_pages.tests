// Writing, editing and deleting patterns, through the page.
import test_tabs { BrowserTab, css, role }
import server/scenarios { wait }
import ../share/examples { bear, cat, dog, horse, i_see, seeing, some_pairs, who_sees, you_see }
import ../share/wording { Spelling }
import ./main { play }
import ./patterns
import ./people { invited }
import ./screens { badges_of, sample_of, type_frame, type_word }
import ./team { Team }

with scenarios, test_tabs

test "an apprentice writes a pattern, and sees its sample as they type" {
  play(() => {
    tab = invited("Ann", :apprentice).0.open_tab("/patterns")
    tab.click("New pattern")
    type_frame(tab, "Seeing", who_sees().frame)
    for i, word in [dog, cat, bear] { type_word(tab, 1, i + 1, word) }
    for i, word in [i_see, you_see] { type_word(tab, 2, i + 1, word) }
    expected: List<Text> = ["I see the dog.", "You see the cat.", "I see the bear."]
    expect tab.texts(css(".preview .english")) == expected
    expect tab.is_visible("This makes 6 sentences. A sample of 3 uses every word.")
    tab.click("Send to the elder")
    expect sample_of(tab) == expected and badges_of(tab) == ["Waiting", "Waiting", "Waiting"]
  })
}

fn preview_of(tab: BrowserTab) -> List<Text> { tab.texts(css(".preview :is(.english, .standing)")) }

test "the preview counts the ticked pairs, and is the elder's sample with its rejections" {
  play(() => {
    team = Team()
    id = team.add(some_pairs())
    tab = team.apprentice.open_tab("/patterns/{id}/edit")
    expect tab.is_visible("This makes 5 sentences. A sample of 4 uses every word.")
    for position in [1, 2] { team.reject(id, position) }
    wait(2s)
    expect tab.is_visible("This makes 5 sentences. A sample of 5 uses every word.")
    expect preview_of(tab) == [
      "You see the dog.", "Rejected", "I want the dog.", "Rejected", "I see the cat.",
      "I see the bear.", "I see the dog.",
    ]
    expect tab.texts(css(".preview .english")) == sample_of(team.elder.open_tab("/patterns/{id}"))

    type_word(tab, 1, 4, horse)
    expect tab.is_visible("This makes 5 sentences. Every word needs a pair. Tick one for “horse”.")
    tab.click("horse with every word")
    expect tab.has_text(css(".preview"), "This makes 8 sentences.")
    previewed = tab.texts(css(".preview .english"))
    tab.click("Save")
    expect sample_of(team.elder.open_tab("/patterns/{id}")) == previewed
  })
}

test "the preview of a new pattern marks a text that was rejected in another" {
  play(() => {
    team = Team()
    team.reject(team.add(who_sees()), 2)
    tab = team.apprentice.open_tab("/new-pattern")
    type_frame(tab, "Animals", Spelling { ..seeing().frame, syllabary: "[1]  ᏥᎪᏩᏘᎭ!" })
    for i, word in [dog, cat] { type_word(tab, 1, i + 1, word) }
    expect preview_of(tab) == ["I see a dog.", "I see a cat.", "Rejected"]
  })
}

test "the chart types syllabary where the caret is, and nothing is spelled for anyone" {
  play(() => {
    tab = invited("Ann", :apprentice).0.open_tab("/new-pattern")
    tab.click("Chart: Syllabary")
    for key in ["[1]", "Space", "gi", "tla", "Erase", "tli", "?", "Done"] { tab.click(key) }
    expect tab.value("Syllabary") == "[1] ᎩᏟ?" and tab.value("Phonetics") == ""

    tab.press_in("Syllabary", "end")
    tab.press("left")
    tab.click("Chart: Syllabary")
    for key in ["s", "go"] { tab.click(key) }
    expect tab.value("Syllabary") == "[1] ᎩᏟᏍᎪ?"
  })
}

test "the chart works at the end of a field that was only tabbed through" {
  set_time_limit(120s)
  play(() => {
    team = Team()
    tab = team.apprentice.open_tab("/patterns/{team.add(seeing())}/edit")
    (word, line) = ("Syllabary for word 2 of list 1", "Syllabary")
    (from, field, to, key, expected) = each(
      ("Phonetics for word 1 of list 1", word, "Phonetics for word 2 of list 1", "i", "ᏪᏌᎢ"),
      ("Phonetics for word 1 of list 1", word, "Phonetics for word 2 of list 1", "Erase", "Ꮺ"),
      ("Topic", line, "Phonetics", "a", "[1] ᏥᎪᏩᏘᎭ.Ꭰ"),
    )
    tab.focus(from)
    for _ in 0..6 {
      if not tab.is_focused(to) { tab.press("tab") }
    }

    expect tab.is_focused(to)
    tab.click("Chart: {field}")
    tab.click(key)
    expect tab.value(field) == expected
  })
}

test "the chart still works at the end of such a field once someone else has made it longer" {
  set_time_limit(120s)
  play(() => {
    team = Team()
    id = team.add(seeing())
    tab = team.elder.open_tab("/patterns/{id}/edit")
    field = "Syllabary for word 2 of list 1"
    tab.focus("English for word 1 of list 1")
    for _ in 0..3 { tab.press("tab") }
    team.update(id, seeing([dog, Spelling { ..cat, syllabary: "ᏪᏌᏍ" }]))
    wait(3s)
    tab.click("Chart: {field}")
    tab.click("i")
    expect tab.value(field) == "ᏪᏌᏍᎢ"
  })
}

test "the chart works at a caret between two letters, or on a letter that's selected" {
  set_time_limit(120s)
  play(() => {
    team = Team()
    tab = team.apprentice.open_tab("/patterns/{team.add(seeing())}/edit")
    field = "Syllabary for word 2 of list 1"
    (move, expected) = each(("left", "ᏪᎢᏌ"), ("shift+left", "ᏪᎢ"))
    tab.press_in(field, "end")
    tab.press(move)
    tab.click("Chart: {field}")
    tab.click("i")
    expect tab.value(field) == expected
  })
}

test "a topic is needed, and those in use are suggested" {
  play(() => {
    team = Team()
    for wording in [seeing(), who_sees(), seeing([bear])] { _ = team.add(wording) }
    tab = team.apprentice.open_tab("/new-pattern")
    type_frame(tab, "", seeing().frame)
    type_word(tab, 1, 1, dog)
    tab.click("Send to the elder")
    expect tab.is_visible("Fill this in.") and tab.attribute("Topic", "aria-invalid") == "true"
    tab.type("Topic", "ani")
    expect tab.texts(css("[role=option]")) == ["Animals"]
    tab.click(role(:option, "Animals"))
    expect tab.value("Topic") == "Animals"
  })
}

test "each mistake is explained at its field, and what was typed stays" {
  play(() => {
    tab = invited("Ann", :apprentice).0.open_tab("/new-pattern")
    type_frame(tab, "Animals", Spelling { ..seeing().frame, english: "I see a dog." })
    type_word(tab, 1, 1, dog)
    type_word(tab, 1, 2, Spelling { ..cat, syllabary: "WᏌ" })
    tab.click("Send to the elder")
    expect tab.is_visible("Put [1] in this line once, where its words go.")
    expect tab.attribute("English", "aria-invalid") == "true"
    expect tab.attribute("Syllabary for word 2 of list 1", "aria-invalid") == "true"
    expect tab.value("Phonetics for word 2 of list 1") == "wesa"
  })
}

test "a pasted invisible character is refused at its field, with what it is and where" {
  play(() => {
    team = Team()
    tab = team.apprentice.open_tab("/patterns/{team.add(seeing())}/edit")
    (field, text, message) = each(
      ("Topic", "Animals\u{200B}", "after “Animals”: a zero-width space"),
      ("Syllabary for word 1 of list 1", "Ꭹ\u{200B}Ꮯ", "after “Ꭹ”: a zero-width space"),
      ("English for word 1 of list 1", "a\u{2028}b", "after “a”: a line break"),
      ("English", "I see a\u{202E}b [1].", "after “I see a”: a direction override"),
    )
    tab.type(field, text)
    tab.click("Save")
    expect tab.is_visible("There's an invisible character {message}. Take it out.")
    expect tab.attribute(field, "aria-invalid") == "true"
  })
}

test "a pattern outlasts a reload, and is saved once if the reply is lost" {
  play(() => {
    (ann, _) = invited("Ann", :apprentice)
    tab = ann.open_tab("/new-pattern")
    type_frame(tab, "Animals", seeing().frame)
    for i, word in [dog, cat] { type_word(tab, 1, i + 1, word) }
    wait(2s)
    tab.reload()
    tab.set_network(:lost_reply(1))
    tab.click("Send to the elder")
    wait(45s)
    expect sample_of(tab) == ["I see a dog.", "I see a cat."]
    expect ann.send(Server.patterns.list()).size == 1
  })
}

test "the editor says how many approved sentences an edit would take away" {
  play(() => {
    team = Team()
    id = team.add(who_sees())
    team.approve_pattern(id, :everyone)
    team.reject(id, 0)
    tab = team.apprentice.open_tab("/patterns/{id}")
    tab.click("Edit")
    type_word(tab, 1, 4, bear)
    expect tab.count(css(".alert")) == 0
    tab.click("Remove word 1 of list 1")
    expect tab.has_text(css(".alert"), "takes 1 approved sentence away")
    tab.click("Save")
    expect sample_of(tab) == ["I see the cat.", "You see the horse.", "I see the bear."]
    expect badges_of(tab) == ["Public", "Public", "Waiting"]
  })
}

test "when two people add a word at once, both are kept" {
  play(() => {
    team = Team()
    editor = "/patterns/{team.add(seeing([dog]))}/edit"
    (ann, edna) = (team.apprentice.open_tab(editor), team.elder.open_tab(editor))
    type_word(ann, 1, 2, cat)
    type_word(edna, 1, 2, bear)
    ann.click("Save")
    wait(2s)
    edna.click("Save")
    expect edna.address() == editor
    edna.click("Save")
    expect sample_of(edna).sorted() == ["I see a bear.", "I see a cat.", "I see a dog."]
  })
}

test "its author deletes a pattern, and another apprentice isn't offered that" {
  play(() => {
    team = Team()
    id = team.add(seeing())
    team.approve(id, 0, :classroom)
    other = invited("Bo", :apprentice).0.open_tab("/patterns/{id}")
    expect not other.is_visible(role(:button, "Delete"))
      and not other.is_visible(role(:link, "Edit"))
    other.visit("/patterns/{id}/edit")
    expect other.has_text(css("h1"), "someone else's pattern")

    tab = team.apprentice.open_tab("/patterns/{id}")
    tab.click("Delete")
    expect tab.has_text(css("dialog"), "Learners will lose 1 approved sentence.")
    tab.click("Delete it")
    expect tab.is_visible("There are no patterns yet.")
  })
}

// Renaming a topic, through the page.
import calls { Seen }
import test_tabs { BrowserTab, css, role }
import server/scenarios { anonymous, wait }
import ../share/examples { bear, cat, dog, in_topic, seeing }
import ../share/wording { Spelling }
import ./account { signed_in }
import ./lesson { Lesson, rename_as }
import ./main { play }
import ./patterns
import ./screens { type_word }
import ./team { Team, browsed }

with scenarios, test_tabs

fn ask(tab: BrowserTab, from: Str, to: Str) {
  tab.click(role(:button, "Rename a topic"))
  tab.type("Topic", from)
  tab.type("New name", to)
  tab.click("Continue")
}

fn said(tab: BrowserTab) -> List<Text> { tab.texts(css(".renaming [role=status] p")) }
fn cards_of(tab: BrowserTab) -> List<Text> { tab.texts(css(".pattern-card .eyebrow")).sorted() }

test "a coordinator is told how many patterns will move, and then the old name is gone" {
  play(() => {
    lesson = Lesson()
    tab = signed_in("admin").open_tab("/patterns")
    ask(tab, "Anmals", " Pets ")
    expect tab.is_visible("Rename “Anmals” to “Pets”?") and said(tab) == ["2 patterns will move."]
    expect tab.texts(css(".renaming li small")) == ["Bo", "Ann"]
    expect lesson.topics() == ["Anmals", "Anmals", "Animals", "animals"]

    if each(false, true) { tab.set_network(:lost_reply(1)) }
    tab.click("Rename")
    wait(45s)
    expect tab.count(css(".renaming")) == 0
      and cards_of(tab) == ["Animals", "Pets", "Pets", "animals"]
    tab.click("New pattern")
    tab.type("Topic", "s")
    expect tab.texts(css("[role=option]")) == ["Animals", "Pets", "animals"]
  })
}

test "she's told that two topics will become one, and what learners will lose" {
  play(() => {
    lesson = Lesson()
    for id in [lesson.by_bo, lesson.well_named] { lesson.team.approve_pattern(id, :everyone) }
    lesson.team.approve(lesson.by_ann, 0, :classroom)
    tab = lesson.team.elder.open_tab("/patterns?show=every")
    merging: Text = "“Animals” is already in use, so the two topics will become one."
    ask(tab, "animals", "Animals")
    expect said(tab) == ["1 pattern will move.", merging]
    tab.click("Rename")
    expect cards_of(tab) == ["Animals", "Animals", "Anmals", "Anmals"]

    ask(tab, "Anmals", "Animals")
    expect said(tab) == [
      "2 patterns will move.",
      merging,
      "This takes 6 approved sentences away from learners, until an elder approves again under the new name.",
    ]
    tab.click("Back")
    expect (tab.value("Topic"), tab.value("New name")) == ("Anmals", "Animals")
    tab.click("Cancel")
    expect cards_of(tab) == ["Animals", "Animals", "Anmals", "Anmals"]
  })
}

test "a name that won't do is explained at its field, and the same name has nothing to confirm" {
  play(() => {
    tab = Lesson().team.elder.open_tab("/patterns")
    (name, message) = each(
      (Text(""), "Fill this in."),
      (Text("  "), "Fill this in."),
      ("a".repeat(41), "Keep this to 40 characters."),
    )
    ask(tab, "Anmals", name)
    expect tab.is_visible(message) and tab.attribute("New name", "aria-invalid") == "true"
    tab.type("New name", "Anmals ")
    tab.click("Continue")
    expect said(tab) == ["That's its name already, so nothing will change."]
    expect tab.is_disabled("Rename")
  })
}

test "if the topic's patterns have changed, it's refused once, whether or not the page had heard" {
  play(() => {
    lesson = Lesson()
    tab = signed_in("admin").open_tab("/patterns")
    ask(tab, "Anmals", "Pets")
    has_heard = each(true, false)
    if not has_heard {
      tab.set_network(:late_request(2s))
      tab.click("Rename")
    }

    lesson.bo.send(Server.patterns.delete(lesson.team.version(lesson.by_bo)))
    _ = lesson.team.add(in_topic("Anmals", seeing([cat])))
    wait(10s)
    tab.set_network(:ok)
    if has_heard { tab.click("Rename") }
    expect tab.has_text(css(".renaming .form-error"), "has changed")
    expect said(tab) == ["2 patterns will move."]
      and tab.has_text(css(".renaming ul"), "I see a cat.")
    expect cards_of(tab) == ["Animals", "Anmals", "Anmals", "animals"]
    tab.click("Rename")
    expect cards_of(tab) == ["Animals", "Pets", "Pets", "animals"]
  })
}

test "a topic that someone else has renamed meanwhile has nothing to confirm" {
  play(() => {
    lesson = Lesson()
    tab = signed_in("admin").open_tab("/patterns")
    ask(tab, "Anmals", "Pets")
    rename_as(lesson.team.elder, "Anmals", "Beasts")
    wait(3s)
    expect said(tab) == ["No pattern is in “Anmals” any more."] and tab.is_disabled("Rename")
  })
}

test "a pattern that was handed back stays so, with its note, until it's edited" {
  play(() => {
    lesson = Lesson()
    (team, id) = (lesson.team, lesson.by_ann)
    team.hand_back(id, "Check the verb")
    rename_as(signed_in("admin"), "Anmals", "Pets")
    tab = team.elder.open_tab("/patterns/{id}")
    expect tab.is_visible("Edna handed this back: Check the verb")
    tab.click("All patterns")
    expect tab.texts(css("[role=tab]"))[..2] == ["Waiting (3)", "Handed back (1)"]

    team.update(id, in_topic("Pets", seeing([dog, Spelling { ..cat, phonetics: "wesi" }])))
    wait(3s)
    expect tab.texts(css("[role=tab]"))[..2] == ["Waiting (4)", "Handed back (0)"]

    // Nor does a rename hand it back again.
    rename_as(team.elder, "Pets", "Anmals")
    expect team.sheet(id).version.note?.is_answered == true
  })
}

// Ann has her pattern open in the editor, and has added a bear.
fn adding_a_word(lesson: Lesson) -> BrowserTab {
  tab = lesson.team.apprentice.open_tab("/patterns/{lesson.by_ann}/edit")
  type_word(tab, 1, 3, bear)
  wait(2s)
  tab
}

fn topic_and_words(lesson: Lesson) -> (Text, List<Text>) {
  wording = lesson.team.sheet(lesson.by_ann).version.wording
  (wording.topic, wording.first_words.map(word => word.spelling.english).sorted())
}

test "someone who's editing a pattern when its topic is renamed saves with one press" {
  play(() => {
    lesson = Lesson()
    tab = adding_a_word(lesson)
    rename_as(lesson.team.elder, "Anmals", "Pets")
    wait(2s)
    if each(false, true) { tab.reload() }
    expect tab.value("Topic") == "Pets"
    if each(false, true) { tab.press_in("English", "enter") } else { tab.click("Save") }
    expect tab.address() == "/patterns/{lesson.by_ann}"
    expect topic_and_words(lesson) == ("Pets", ["bear", "cat", "dog"])
  })
}

test "a save that crosses a rename on its way is refused once, and doesn't bring the old name back" {
  play(() => {
    lesson = Lesson()
    tab = adding_a_word(lesson)
    tab.set_network(:late_request(2s))
    tab.click("Save")
    rename_as(lesson.team.elder, "Anmals", "Pets")
    wait(10s)
    expect topic_and_words(lesson) == ("Pets", ["cat", "dog"])
    tab.set_network(:ok)
    tab.click("Save")
    expect topic_and_words(lesson) == ("Pets", ["bear", "cat", "dog"])
  })
}

test "they're still stopped to look if someone has changed a word too" {
  play(() => {
    lesson = Lesson()
    tab = adding_a_word(lesson)
    lesson.team.update(lesson.by_ann, in_topic("Anmals", seeing([dog])))
    rename_as(lesson.team.elder, "Anmals", "Pets")
    wait(2s)
    tab.click("Save")
    expect topic_and_words(lesson) == ("Pets", ["dog"])
    tab.click("Save")
    expect topic_and_words(lesson) == ("Pets", ["bear", "dog"])
  })
}

test "someone who has changed its topic too is asked which to keep" {
  play(() => {
    lesson = Lesson()
    tab = adding_a_word(lesson)
    tab.type("Topic", "Beasts")
    rename_as(lesson.team.elder, "Anmals", "Pets")
    wait(2s)
    for _ in 0..2 { tab.click("Save") }
    expect topic_and_words(lesson) == ("Pets", ["cat", "dog"])
    (choice, topic) = each(("Keep mine", "Beasts"), ("Use theirs", "Pets"))
    tab.click(choice)
    tab.click("Save")
    expect topic_and_words(lesson) == (topic, ["bear", "cat", "dog"])
  })
}

test "an elder who's reading a pattern is told its new topic before she can decide" {
  play(() => {
    lesson = Lesson()
    lesson.team.approve(lesson.by_ann, 0, :everyone)
    tab = lesson.team.elder.open_tab("/patterns/{lesson.by_ann}")
    tab.click("Approve all for the public")
    rename_as(signed_in("admin"), "Anmals", "Pets")
    wait(3s)
    expect tab.has_text(css(".changed"), "Its topic is now “Pets”.")
    expect tab.count(css(".choice")) == 0 and not tab.is_visible("Yes, approve")
    tab.click("Read it again")
    expect tab.texts(css(".sample .standing")) == ["Waiting", "Waiting"]
    tab.click("Approve all for the public")
    tab.click("Yes, approve")
    expect browsed(anonymous(), topic: "Pets") == ["I see a cat.", "I see a dog."]
  })
}

test "renaming isn't offered to an apprentice, or while there's no topic" {
  play(() => {
    team = Team()
    expect not team.elder.open_tab("/patterns").is_visible("Rename a topic")
    _ = team.add(seeing())
    expect team.elder.open_tab("/patterns").is_visible("Rename a topic")
    expect not team.apprentice.open_tab("/patterns").is_visible("Rename a topic")
  })
}

test "renaming works by keyboard, and an Enter too many confirms nothing" {
  play(() => {
    lesson = Lesson()
    tab = lesson.team.elder.open_tab("/patterns")
    tab.press_in(role(:button, "Rename a topic"), "enter")
    expect tab.is_focused("Topic")
    for key in ["down", "down", "tab", "P", "enter", "enter"] { tab.press(key) }
    expect tab.is_focused(css(".renaming h2")) and tab.is_visible("Rename “Anmals” to “P”?")
    for key in ["tab", "tab", "enter"] { tab.press(key) }
    expect tab.is_focused("Topic")
    for key in ["tab", "enter", "tab", "tab", "tab", "enter"] { tab.press(key) }
    expect lesson.topics() == ["P", "P", "Animals", "animals"]
    expect tab.is_focused(role(:button, "Rename a topic"))
  })
}

test "on a phone, the longest names and a long list leave the button and a refusal in sight" {
  set_time_limit(120s)
  play(() => {
    (team, from, to) = (Team(), "W".repeat(40), "M".repeat(40))
    for _ in 0..12 {
      team.approve_pattern(team.add(in_topic(from, seeing([bear]))), :everyone)
    }

    _ = team.add(in_topic(to, seeing()))
    tab = team.elder.open_tab("/patterns")
    tab.resize(390, 800)
    expect not tab.overflows_horizontally(css("html"))
    ask(tab, from, to)
    button = tab.bounding_box("Rename")
    expect button.y + button.height <= 800 and not tab.overflows_horizontally(css(".renaming"))
    _ = team.add(in_topic(from, seeing()))
    wait(3s)
    tab.click("Rename")
    refusal = tab.bounding_box(css(".renaming .form-error"))
    expect 0 < refusal.y and refusal.y + refusal.height <= 800
    tab.click("Back")
    expect not tab.overflows_horizontally(css(".renaming"))
  })
}

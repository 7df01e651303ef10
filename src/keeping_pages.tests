// What an elder has decided on one sentence outlasts whatever is then done to its pattern.
import test_tabs { BrowserTab, css, in_row, role }
import server/scenarios { anonymous, kill, start, wait }
import ../share/examples {
  bear, cat, dog, he_sees, horse, i_see, i_want, in_topic, seeing, she_sees, ticking, who_sees,
  you_see,
}
import ../share/wording { Spelling, Word, Wording }
import ./account { signed_in }
import ./lesson { rename_as }
import ./main { play }
import ./rejections
import ./screens { badges_of, open_all, retype_word, sample_of, tally_of, type_word }
import ./team { Team, browsed }

with scenarios, test_tabs

const anyone = "Anyone on the web will be able to read them."

type Between = renamed | reticked | retyped | english_edited | undone | written_again

test "a sentence that she kept for class stays there until she opens that very one" {
  set_time_limit(120s)
  play(() => {
    (team, wording) = (Team(), in_topic("Anmals", who_sees([dog, cat], [he_sees, she_sees])))
    var id = team.add(wording), kept = "She sees the dog."
    team.approve(id, 1, :classroom)
    team.approve(id, 0, :everyone)
    between = each(Between.all)
    match between {
      :renamed => rename_as(signed_in("admin"), "Anmals", "Animals")
      :reticked => {
        team.update(id, ticking(wording, [(0, 0), (1, 0), (1, 1)]))
        team.update(id, wording)
      }
      :retyped => {
        without = Wording { ..wording, second_words: wording.second_words[..1] }
        again = Word { id: 7, spelling: she_sees }
        team.update(id, without)
        team.update(id, Wording { ..wording, second_words: without.second_words + [again] })
      }
      :english_edited => {
        frame = Spelling { ..wording.frame, english: "[2] the [1]!" }
        team.update(id, Wording { ..wording, frame })
        kept = "She sees the dog!"
      }
      :undone => team.undo(id, 1)
      :written_again => {
        team.delete(id)
        id = team.add(wording)
      }
    }

    // "He sees the dog." stays with it if that's waiting too.
    is_still_public = between is :reticked | :retyped | :undone
    tab = team.elder.open_tab("/patterns/{id}")
    expect open_all(tab)
      == "{anyone} But {if is_still_public { 1 } else { 2 }} that you've kept for class will stay in class."
    expect browsed(team.apprentice).size == 4
    public = browsed(anonymous())
    expect not public.has(kept) and public.count(english => english.contains("cat")) == 2
    expect public.has("He sees the dog.") == is_still_public

    team.approve(id, 1, :everyone)
    expect browsed(anonymous()).has(kept)
  })
}

test "opening its Cherokee in another pattern, and undoing that, doesn't let a rename open it" {
  play(() => {
    team = Team()
    (id, other) = (team.add(seeing()), team.add(who_sees([dog])))
    team.approve(id, 0, :classroom)
    team.approve(other, 0, :everyone)
    team.undo(other, 0)
    rename_as(signed_in("admin"), "Animals", "Pets")
    team.approve_pattern(id, :everyone)
    expect browsed(anonymous()) == ["I see a cat."]
  })
}

test "what was only approved for class with its pattern still opens with it after a rename" {
  play(() => {
    team = Team()
    id = team.add(seeing([horse, bear]))
    team.approve_pattern(id, :classroom)
    rename_as(signed_in("admin"), "Animals", "Pets")
    team.approve_pattern(id, :everyone)
    expect browsed(anonymous()) == ["I see a bear.", "I see a horse."]
  })
}

// ## Corrections

const four_by_three = who_sees([dog, cat, horse, bear], [i_see, you_see, i_want])

fn with_syllables(wording: Wording, added: Str) -> Wording {
  Wording { ..wording, frame: Spelling { ..wording.frame, syllabary: "[1] [2]{added}." } }
}

// She has rejected "I want the dog.", kept "You see the bear." for class, and opened the rest.
fn decided_pattern(team: Team) -> Text {
  id = team.add(four_by_three)
  team.reject(id, 2)
  team.approve(id, 10, :classroom)
  team.approve_pattern(id, :everyone)
  id
}

// The English and the note of each sentence that has a note.
fn marked(tab: BrowserTab, rows: Str) -> List<(Text, Text)> {
  notes = tab.texts(css("{rows} .caution"))
  sentences = tab.texts(css("{rows}:has(.caution) .english"))
  List.filled_by(notes.size, i => (copy sentences[i], copy notes[i]))
}

const was_rejected = "This was rejected before it was corrected."
const was_kept = "This was kept for class by itself."

type Correction = of_the_line | twice_and_a_restart | of_the_words

test "a correction neither takes in what she rejected, nor opens what she kept for class" {
  set_time_limit(120s)
  play(() => {
    team = Team()
    id = decided_pattern(team)
    match each(Correction.all) {
      :of_the_line => team.update(id, with_syllables(four_by_three, "Ꭲ"))
      :twice_and_a_restart => {
        for added in ["Ꭲ", "ᎢᎢ"] { team.update(id, with_syllables(four_by_three, added)) }
        kill()
        start([])
      }
      :of_the_words => {
        animals = [
          Spelling { ..dog, syllabary: "ᎩᎵ" },
          cat,
          horse,
          Spelling { ..bear, syllabary: "ᏲᏅ" },
        ]
        team.update(id, who_sees(animals, [i_see, you_see, i_want]))
      }
    }

    tab = team.elder.open_tab("/patterns/{id}")
    said = open_all(tab)
    expect tally_of(tab) == ["10 public", "1 class only", "1 waiting"]
    expect said
      == "{anyone} But 1 that you've kept for class will stay in class. 1 that you rejected before a correction will wait for you."
    public = browsed(anonymous())
    expect public.size == 10
      and not public.has("I want the dog.")
      and not public.has("You see the bear.")

    tab.click("Public: I want the dog.")
    expect tally_of(tab) == ["11 public", "1 class only"]
  })
}

test "both are marked, in the sample or under it and in the full list, until she decides on them" {
  set_time_limit(120s)
  play(() => {
    team = Team()
    id = decided_pattern(team)
    team.update(id, with_syllables(four_by_three, "Ꭲ"))
    tab = team.elder.open_tab("/patterns/{id}")
    expect marked(tab, "li") == [("I want the dog.", was_rejected), ("You see the bear.", was_kept)]

    tab.click("Approve all for class")
    expect tab.has_text(css("dialog"), "Approve 11 sentences for class only?")
      and tab.has_text(css("dialog"), "1 that you rejected before a correction will wait for you.")
    tab.click("Yes, approve")
    expect tally_of(tab) == ["11 class only", "1 waiting"]

    tab.click("All sentences (12)")
    expect tab.texts(css("tbody .caution")) == [was_rejected, "Kept for class by itself."]
    for english in ["I want the dog.", "You see the bear."] {
      tab.click(in_row(english, css("input[type=checkbox]")))
    }

    tab.click(role(:button, "Public"))
    expect tab.has_text(css("dialog"), "That includes 1 that you've kept for class until now.")
      and tab.has_text(css("dialog"), "It includes 1 that you rejected before a correction.")
    tab.click("Yes, approve")
    expect tab.count(css(".caution")) == 0 and tally_of(tab) == ["2 public", "10 class only"]
  })
}

test "one that she decides on under the sample stays in place, and loses its mark" {
  play(() => {
    team = Team()
    id = decided_pattern(team)
    team.update(id, with_syllables(four_by_three, "Ꭲ"))
    tab = team.elder.open_tab("/patterns/{id}")
    tab.click("Public: I want the dog.")
    expect sample_of(tab)[4..] == ["I want the dog.", "You see the bear."]
    expect badges_of(tab)[4..] == ["Public", "Waiting"]
    expect marked(tab, "li") == [("You see the bear.", was_kept)]
  })
}

test "taking the rejection back clears the correction's mark" {
  play(() => {
    team = Team()
    id = decided_pattern(team)
    rejection = team.rejection(id, 2)
    team.update(id, with_syllables(four_by_three, "Ꭲ"))
    team.elder.send(Server.rejections.take_back(rejection))
    tab = team.elder.open_tab("/patterns/{id}")
    expect open_all(tab) == "{anyone} But 1 that you've kept for class will stay in class."
    expect tally_of(tab) == ["11 public", "1 class only"]
  })
}

test "a rejection counts for a sentence that's corrected while she's giving her reason" {
  play(() => {
    team = Team()
    id = team.add(who_sees([dog]))
    tab = team.elder.open_tab("/patterns/{id}")
    tab.click("Reject: I see the dog.")
    team.update(id, with_syllables(who_sees([dog]), "Ꭲ"))
    wait(2s)
    tab.click("Yes, reject")
    team.approve_pattern(id, :everyone)
    expect team.standings(id) == [:waiting, :for_public]
  })
}

test "the Cherokee of a kept sentence stays in class once it's corrected, whatever its English" {
  play(() => {
    (team, wording) = (Team(), who_sees([dog], [he_sees, she_sees]))
    id = team.add(wording)
    team.approve(id, 1, :classroom)
    team.update(id, with_syllables(wording, "Ꭲ"))
    team.approve_pattern(id, :everyone)
    team.approve_pattern(team.add(with_syllables(who_sees([dog], [he_sees]), "Ꭲ")), :everyone)
    expect browsed(anonymous()).is_empty()
  })
}

test "a word that's typed over another corrects it, and one in a new row doesn't" {
  set_time_limit(120s)
  play(() => {
    team = Team()
    id = team.add(seeing())
    team.reject(id, 0)
    editor = team.apprentice.open_tab("/patterns/{id}/edit")
    is_typed_over = each(true, false)
    if is_typed_over {
      retype_word(editor, 1, 1, bear)
    } else {
      editor.click("Remove word 1 of list 1")
      type_word(editor, 1, 2, bear)
    }

    editor.click("Save")
    tab = team.elder.open_tab("/patterns/{id}")
    expect marked(tab, "li") == if is_typed_over { [("I see a bear.", was_rejected)] } else { [] }
    _ = open_all(tab)
    expect tally_of(tab) == if is_typed_over { ["1 public", "1 waiting"] } else { ["2 public"] }
    expect browsed(anonymous())
      == if is_typed_over { ["I see a cat."] } else { ["I see a bear.", "I see a cat."] }
  })
}

test "if she rejects the correction too, she has to take both back" {
  play(() => {
    team = Team()
    id = team.add(seeing())
    team.reject(id, 0)
    first = team.rejection(id, 0)
    team.update(id, seeing([Spelling { ..dog, syllabary: "ᎩᎵ" }, cat]))
    team.reject(id, 0)
    team.take_back(id, 0)
    tab = team.elder.open_tab("/patterns/{id}")
    expect marked(tab, "li") == [("I see a dog.", was_rejected)]
    _ = open_all(tab)
    expect team.standings(id) == [:waiting, :for_public]

    team.elder.send(Server.rejections.take_back(first))
    tab.reload()
    expect marked(tab, "li").is_empty()
    _ = open_all(tab)
    expect team.standings(id) == [:for_public, :for_public]
  })
}

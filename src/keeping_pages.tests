// What an elder has decided on one sentence outlasts whatever is then done to its pattern.
import test_tabs { BrowserTab, css }
import server/scenarios { anonymous }
import ../share/examples { bear, cat, dog, he_sees, horse, seeing, she_sees, ticking, who_sees }
import ../share/wording { Spelling, Word, Wording }
import ./account { signed_in }
import ./approvals
import ./collection { browsed }
import ./main { play }
import ./team { Team }
import ./topics { in_topic, rename_as }

with scenarios, test_tabs

// Returns what her question said, under its heading.
fn open_all(tab: BrowserTab) -> Text {
  tab.click("Approve all for the public")
  said = tab.texts(css("dialog p")).join(" ")
  tab.click("Yes, approve")
  said
}

const anyone = "Anyone on the web will be able to read them."

type Between = renamed | reticked | retyped | english_edited | undone | written_again

test "a sentence that she kept for class stays there until she opens that very one" {
  set_time_limit(120s)
  play(() => {
    (team, wording) = (Team(), in_topic("Anmals", who_sees([dog, cat], [he_sees, she_sees])))
    var id = team.add(wording), kept = "She sees the dog."
    team.approve(id, 1, :classroom)
    team.approve(id, 0, :everyone)
    between = each(Between.all)
    match between {
      :renamed => rename_as(signed_in("admin"), "Anmals", "Animals")
      :reticked => {
        team.update(id, ticking(wording, [(0, 0), (1, 0), (1, 1)]))
        team.update(id, wording)
      }
      :retyped => {
        without = Wording { ..wording, second_words: wording.second_words[..1] }
        again = Word { id: 7, spelling: she_sees }
        team.update(id, without)
        team.update(id, Wording { ..wording, second_words: without.second_words + [again] })
      }
      :english_edited => {
        frame = Spelling { ..wording.frame, english: "[2] the [1]!" }
        team.update(id, Wording { ..wording, frame })
        kept = "She sees the dog!"
      }
      :undone => team.elder.send(Server.approvals.withdraw(id, team.seen(id, 1)))
      :written_again => {
        team.delete(id)
        id = team.add(wording)
      }
    }

    // "He sees the dog." stays with it if that's waiting too.
    is_still_public = between is :reticked | :retyped | :undone
    tab = team.elder.open_tab("/patterns/{id}")
    expect open_all(tab)
      == "{anyone} But {if is_still_public { 1 } else { 2 }} that you've kept for class will stay in class."
    expect browsed(team.apprentice).size == 4
    public = browsed(anonymous())
    expect not public.has(kept) and public.count(english => english.contains("cat")) == 2
    expect public.has("He sees the dog.") == is_still_public

    team.approve(id, 1, :everyone)
    expect browsed(anonymous()).has(kept)
  })
}

test "opening its Cherokee in another pattern, and undoing that, doesn't let a rename open it" {
  play(() => {
    team = Team()
    (id, other) = (team.add(seeing()), team.add(who_sees([dog])))
    team.approve(id, 0, :classroom)
    team.approve(other, 0, :everyone)
    team.elder.send(Server.approvals.withdraw(other, team.seen(other, 0)))
    rename_as(signed_in("admin"), "Animals", "Pets")
    team.approve_pattern(id, :everyone)
    expect browsed(anonymous()) == ["I see a cat."]
  })
}

test "what was only approved for class with its pattern still opens with it after a rename" {
  play(() => {
    team = Team()
    id = team.add(seeing([horse, bear]))
    team.approve_pattern(id, :classroom)
    rename_as(signed_in("admin"), "Animals", "Pets")
    team.approve_pattern(id, :everyone)
    expect browsed(anonymous()) == ["I see a bear.", "I see a horse."]
  })
}

// An elder's decisions, through the page.
import calls { Seen }
import test_tabs { BrowserTab, css, role }
import server/scenarios { anonymous, becomes_true, wait }
import ../share/examples { bear, cat, dog, horse, i_want, seeing, some_pairs, ticking, who_sees }
import ../share/wording { Wording }
import ./account { signed_in }
import ./main { play }
import ./people { invited }
import ./rejections
import ./screens { badges_of, sample_of, tally_of }
import ./team { Team, browsed }

with scenarios, test_tabs

test "an elder goes through the sample, and then approves the whole pattern" {
  play(() => {
    team = Team()
    tab = team.elder.open_tab("/patterns/{team.add(who_sees())}")
    tab.click("Class only: I see the dog.")
    tab.click("Public: You see the cat.")
    tab.click("Reject: I see the horse.")
    tab.type("A reason for the apprentices (optional)", "Not said that way")
    tab.click("Yes, reject")
    expect badges_of(tab) == ["Class only", "Public", "Rejected", "Waiting"]

    tab.click("Approve all for the public")
    expect tab.has_text(css("dialog"), "Approve 5 sentences for the public?")
    expect tab.has_text(
      css("dialog"),
      "But 1 that you've kept for class will stay in class. 1 rejected will stay out.",
    )
    tab.click("Yes, approve")
    expect tally_of(tab) == ["4 public", "1 class only", "1 rejected"]

    tab.click("Undo: You see the cat.")
    tab.click("Take back: I see the horse.")
    tab.click("Yes, take back")
    expect badges_of(tab) == ["Class only", "Waiting", "Waiting"]
    expect browsed(anonymous()) == ["I see the cat.", "You see the dog.", "You see the horse."]
  })
}

test "she's told what will stop being public, and a pattern's own hold isn't counted against it" {
  play(() => {
    team = Team()
    id = team.add(seeing([dog, cat, bear]))
    team.approve(id, 0, :everyone)
    tab = team.elder.open_tab("/patterns/{id}")
    tab.click("Approve all for class")
    expect tab.has_text(css("dialog"), "1 will stop being public.")
    tab.click("Yes, approve")
    expect tally_of(tab) == ["3 class only"]
    tab.click("Approve all for the public")
    expect tab.has_text(css("dialog"), "That includes 3 approved for class until now.")
    expect not tab.has_text(css("dialog"), "stay in class")
    tab.click("Yes, approve")
    expect tally_of(tab) == ["3 public"]
  })
}

test "she's still told what she kept for class after an edit has put it back to waiting" {
  play(() => {
    team = Team()
    id = team.add(seeing())
    team.approve_pattern(id, :classroom)
    team.update(id, Wording { ..seeing([dog, cat, bear]), topic: "Pets" })
    tab = team.elder.open_tab("/patterns/{id}")
    tab.click("Approve all for the public")
    expect tab.has_text(css("dialog"), "That includes 2 approved for class until now.")
  })
}

type Holding = by_itself | with_its_pattern | with_another_pattern
type Since = nothing | undone | edited | taken_back | opened_elsewhere

// Returns a pattern in which only the dog's text has been held.
fn pattern_with_held_dog(team: Team, holding: Holding, since: Since) -> Text {
  (id, other) = (team.add(seeing([dog])), team.add(who_sees([dog])))
  team.approve(id, 0, :everyone)
  match holding {
    :by_itself => team.approve(id, 0, :classroom)
    :with_its_pattern => team.approve_pattern(id, :classroom)
    :with_another_pattern => team.approve_pattern(other, :classroom)
  }

  team.update(id, seeing())
  match since {
    :nothing => {}
    :undone => team.undo(id, 0)
    :edited => team.update(id, Wording { ..seeing(), topic: "Pets" })
    :taken_back => {
      team.reject(id, 0)
      team.take_back(id, 0)
    }
    :opened_elsewhere => team.approve(other, 0, :everyone)
  }

  id
}

test "however a sentence was kept for class, she's told so before she can open it" {
  set_time_limit(120s)
  play(() => {
    team = Team()
    id = pattern_with_held_dog(team, each(Holding.all), each(Since.all))
    tab = team.elder.open_tab("/patterns/{id}")
    tab.click("A sample")
    expect tab.texts(css(".sample .verdict > p, .sample .verdict > small"))
        .count(said => said.contains("Class only") or said.contains("kept for class"))
      == 1

    is_ticked = each(false, true)
    if is_ticked {
      tab.click("All sentences (2)")
      expect tab.texts(css("tbody tr")).map(row => row.lower_ascii().contains("class"))
        == [true, false]
      tab.click(css("thead input[type=checkbox]"))
    }

    tab.click(role(:button, if is_ticked { "Public" } else { "Approve all for the public" }))
    is_warned = tab.has_text(css("dialog"), "That includes 1 ")
    is_reassured = tab.has_text(css("dialog"), "But 1 that you've kept for class will stay")
    tab.click("Yes, approve")
    is_opened = browsed(anonymous()).has("I see a dog.")
    expect (is_warned, is_reassured) == (is_opened, not is_opened)
  })
}

test "she finds a word's sentences in the table, and decides on them together" {
  play(() => {
    team = Team()
    id = team.add(who_sees())
    team.approve(id, 0, :classroom)
    tab = team.elder.open_tab("/patterns/{id}")
    tab.click("All sentences (6)")
    expect tab.texts(css("tbody .standing"))
      == ["Class only", "Waiting", "Waiting", "Waiting", "Waiting", "Waiting"]

    tick_all_with(tab, "soquili")
    tab.click(role(:button, "Reject"))
    tab.click("Yes, reject")
    tick_all_with(tab, "dog")
    tab.click(role(:button, "Public"))
    expect tab.has_text(css("dialog"), "read 2 sentences?")
      and tab.has_text(css("dialog"), "includes 1 that")
    tab.click("Yes, approve")
    expect team.standings(id)
      == [:for_public, :for_public, :waiting, :waiting, :rejected, :rejected]

    tick_all_with(tab, "You see")
    tab.click("Undo approval")
    tick_all_with(tab, "horse")
    tab.click("Take back: the ticked rejections")
    tab.click("Yes, take back")
    expect tally_of(tab) == ["1 public", "5 waiting"]
  })
}

test "sentences that she ticks for class are kept there, and another pattern says so" {
  play(() => {
    team = Team()
    id = team.add(who_sees())
    tab = team.elder.open_tab("/patterns/{id}")
    tab.click("All sentences (6)")
    tick_all_with(tab, "tsigowatiha")
    tab.click(role(:button, "Class only"))
    expect tally_of(tab) == ["3 class only", "3 waiting"] and browsed(anonymous()).is_empty()

    team.reject(id, 2)
    tab.visit("/patterns/{team.add(seeing([dog, cat, bear]))}")
    noted = css(".sample li", showing: "The same Cherokee has been kept for class.")
    expect tab.count(noted) == 1 and tab.has_text(noted, "I see a dog.")
    tab.click("Approve all for the public")
    expect tab.has_text(css("dialog"), "But 1 that you've kept for class")
  })
}

fn tick_all_with(tab: BrowserTab, search: Str) {
  tab.type(css("input[type=search]"), search)
  wait(1s)
  tab.click(css("thead input[type=checkbox]"))
}

test "rejecting a whole pattern takes its sentences out of another" {
  play(() => {
    team = Team()
    team.approve_pattern(team.add(who_sees([dog])), :everyone)
    tab = team.elder.open_tab("/patterns/{team.add(seeing())}")
    tab.click("Reject all")
    expect tab.is_visible("Reject these 2 sentences?")
    tab.click("Yes, reject")
    expect tally_of(tab) == ["2 rejected"] and browsed(anonymous()) == ["You see the dog."]
  })
}

test "rejecting a whole pattern leaves an unticked pair alone, and ticking one doesn't undo a rejection" {
  play(() => {
    team = Team()
    (id, other) = (team.add(some_pairs()), team.add(who_sees([cat], [i_want])))
    team.approve_pattern(other, :everyone)
    tab = team.elder.open_tab("/patterns/{id}")
    tab.click("Reject all")
    tab.click("Yes, reject")
    expect team.elder.send(Server.rejections.list()).size == 5
    expect browsed(anonymous()) == ["I want the cat."]

    team.reject(other, 0)
    team.update(id, some_pairs([(1, 2)]))
    expect team.standings(id) == List.filled(6, :rejected)
  })
}

test "if a word is added while she reads, she has to read again before she can approve" {
  play(() => {
    team = Team()
    id = team.add(seeing())
    tab = team.elder.open_tab("/patterns/{id}")
    team.update(id, seeing([bear, dog, cat]))
    expect becomes_true(5s, () => tab.has_text(css("body"), "New or respelled: bear."))
    expect tab.count(css(".choice")) == 0
    wait(1s)
    tab.click("Read it again")
    tab.click("Approve all for class")
    tab.click("Yes, approve")
    expect sample_of(tab)[0] == "I see a bear." and tally_of(tab) == ["3 class only"]
  })
}

test "if a pair is ticked while her answer is on its way, she's told which, and nothing is approved" {
  play(() => {
    team = Team()
    id = team.add(some_pairs())
    tab = team.elder.open_tab("/patterns/{id}")
    tab.click("Approve all for the public")
    tab.set_network(:late_request(2s))
    tab.click("Yes, approve")
    team.update(id, some_pairs([(1, 2)]))
    wait(10s)
    expect browsed(anonymous()).is_empty() and tab.count(css(".choice")) == 0
    expect tab.texts(css(".changed li")) == ["cat with I want"]

    tab.click("Read it again")
    team.update(id, some_pairs([(1, 2), (2, 1), (2, 2)]))
    wait(5s)
    expect tab.texts(css(".changed li")) == ["bear with You see, I want"]
  })
}

test "she has to read again after a pair is unticked, even once it's ticked again" {
  play(() => {
    team = Team()
    id = team.add(some_pairs())
    tab = team.elder.open_tab("/patterns/{id}")
    team.update(id, ticking(some_pairs(), [(0, 1), (0, 2), (1, 0), (2, 0)]))
    expect becomes_true(5s, () => tab.is_visible("Read it again"))
    expect not tab.has_text(css(".changed"), "New pairs")
    team.update(id, some_pairs())
    wait(5s)
    expect tab.texts(css(".changed li")) == ["dog with I see"] and tab.count(css(".choice")) == 0
  })
}

test "nothing is approved if a word is added while she's confirming, or her answer is on its way" {
  play(() => {
    team = Team()
    id = team.add(seeing())
    tab = team.elder.open_tab("/patterns/{id}")
    tab.click("Approve all for the public")
    if each(true, false) {
      team.update(id, seeing([dog, cat, horse]))
      expect becomes_true(5s, () => not tab.is_visible("Yes, approve"))
    } else {
      tab.set_network(:late_request(2s))
      tab.click("Yes, approve")
      team.update(id, seeing([dog, cat, horse]))
    }

    wait(10s)
    expect team.standings(id) == [:waiting, :waiting, :waiting]
    expect tab.is_visible("This pattern was edited while you were reading it.")
  })
}

test "nothing is approved if two sentences trade standings while her answer is on its way" {
  play(() => {
    (team, (ola, _)) = (Team(), invited("Ola", :elder))
    id = team.add(seeing([dog, cat, bear]))
    team.reject(id, 0)
    tab = ola.open_tab("/patterns/{id}")
    tab.click("Approve all for the public")
    tab.set_network(:late_request(2s))
    tab.click("Yes, approve")
    team.take_back(id, 0)
    team.reject(id, 1)
    wait(10s)
    expect badges_of(tab) == ["Waiting", "Rejected", "Waiting"] and browsed(anonymous()).is_empty()
    expect tab.has_text(css("body"), "This has changed since you saw it.")
  })
}

test "a rejection counts even if the pattern is deleted while she's giving her reason" {
  play(() => {
    team = Team()
    id = team.add(seeing())
    tab = team.elder.open_tab("/patterns/{id}")
    tab.click("Reject: I see a dog.")
    team.delete(id)
    wait(2s)
    tab.click("Yes, reject")
    expect team.standings(team.add(seeing())) == [:rejected, :waiting]
  })
}

test "apprentices and coordinators get none of an elder's buttons" {
  play(() => {
    team = Team()
    id = team.add(seeing())
    team.reject(id, 0)
    for other in [copy team.apprentice, signed_in("admin")] {
      tab = other.open_tab("/patterns/{id}")
      expect badges_of(tab) == ["Rejected", "Waiting"] and tab.count(css(".sample button")) == 0
      expect not tab.is_visible(role(:button, "Approve all for class"))
    }
  })
}

// Browsing, through the page.
import test_tabs { BrowserTab, css, open_tab }
import server/scenarios { becomes_true, wait }
import ../share/examples { bear, cat, dog, seeing, who_sees }
import ../share/wording { Spelling }
import ./account { join_by_form }
import ./main { play }
import ./people { invited }
import ./team { Team }

with scenarios, test_tabs

fn cards_of(tab: BrowserTab) -> List<Text> { tab.texts(css(".sentence-card .english")) }
fn topics_of(tab: BrowserTab) -> List<Text> { tab.texts(css(".topics button")) }

test "a visitor's page has only what's public, and a learner's marks what's for class" {
  play(() => {
    visitor = open_tab("/")
    expect visitor.has_text(css("main"), "There are no sentences here yet.")
    Team().fill_collection()
    expect becomes_true(5s, () => cards_of(visitor) == ["I see a cat.", "I see a dog."])
    expect topics_of(visitor) == ["Everything 2", "Animals 2"] and visitor.is_visible("2 sentences")
    expect not visitor.received_text().contains("horse")
      and visitor.count(css(".cards button")) == 0

    learner = invited("Lee", :learner).0.open_tab("/")
    expect topics_of(learner) == ["Everything 4", "Animals 2", "Seeing 2"]
    expect learner.texts(css(".sentence-card:has(.standing) .english"))
      == ["I see the horse.", "You see the horse."]
    learner.click("Sign out")
    expect cards_of(learner) == ["I see a cat.", "I see a dog."]
  })
}

test "a newcomer is told to wait, and sees only what's public" {
  play(() => {
    Team().fill_collection()
    tab = open_tab("/sign-in")
    join_by_form(tab, "mal")
    expect tab.has_text(css(".alert"), "Once a coordinator lets you into the class")
    expect cards_of(tab) == ["I see a cat.", "I see a dog."]
  })
}

test "a topic, a search and a page each narrow the list, and last through a reload" {
  play(() => {
    team = Team()
    animals = List.filled_by(12, n => Spelling { ..dog, english: "dog {n}" })
    for wording in [who_sees(animals), seeing([cat])] {
      team.approve_pattern(team.add(wording), :everyone)
    }

    tab = open_tab("/?page=2")
    expect cards_of(tab) == ["You see the dog 9."] and tab.is_visible("25 sentences")
    tab.click("Seeing 24")
    tab.type("Search", "higo 1")
    wait(2s)
    tab.reload()
    expect cards_of(tab) == ["You see the dog 1.", "You see the dog 10.", "You see the dog 11."]
    tab.type("Search", "cat")
    expect becomes_true(2s, () => tab.is_visible("No sentence matches that."))
  })
}

test "an elder rejects a sentence as she browses, and it leaves a visitor's open page" {
  play(() => {
    team = Team()
    team.fill_collection()
    (visitor, elder) = (open_tab("/"), team.elder.open_tab("/"))
    elder.click("Reject: I see a cat.")
    elder.click("Yes, reject")
    expect becomes_true(5s, () => cards_of(visitor) == ["I see a dog."])
  })
}

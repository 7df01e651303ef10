import test_tabs { BrowserTab, css, open_tab }
import server/scenarios { anonymous, becomes_true }
import ../share/examples { dog, seeing, who_sees }
import ../share/wording { Spelling }
import ./main { play }
import ./people { invited }
import ./team { Team }

with scenarios, test_tabs

fn faces_of(tab: BrowserTab) -> List<Text> { tab.texts(css(".flash-card .spelled p")) }

fn answer(tab: BrowserTab, button: Str) {
  tab.click("Show the answer")
  tab.click(button)
}

test "a deck has ten different cards from its topic, and another seed deals others" {
  play(() => {
    team = Team()
    animals = List.filled_by(12, n => Spelling { ..dog, english: "dog {n}" })
    for wording in [who_sees(animals), seeing(animals)] {
      team.approve_pattern(team.add(wording), :everyone)
    }

    decks =
      ["a", "a", "b"].map(seed => anonymous().send(Server.practice.deck("Seeing", seed)).cards)
    expect Set.of(decks[0]).size == 10 and decks[0].all(card => card.sentence.topic == "Seeing")
    expect decks[0] == decks[1] and decks[0] != decks[2]
  })
}

test "a card hides its answer until it's turned, in either direction" {
  play(() => {
    team = Team()
    team.approve_pattern(team.add(seeing([dog])), :everyone)
    tab = open_tab("/practice")
    expect faces_of(tab) == ["ᎩᏟ ᏥᎪᏩᏘᎭ."]
    tab.click("Show phonetics")
    expect faces_of(tab) == ["ᎩᏟ ᏥᎪᏩᏘᎭ.", "gitli tsigowatiha."]
    tab.click("Say it in Cherokee")
    expect faces_of(tab) == ["I see a dog."]
    tab.click("Show the answer")
    expect faces_of(tab) == ["I see a dog.", "ᎩᏟ ᏥᎪᏩᏘᎭ.", "gitli tsigowatiha."]
  })
}

test "a card that's missed comes back after the others" {
  play(() => {
    Team().fill_collection()
    tab = invited("Lee", :learner).0.open_tab("/practice")
    first = faces_of(tab)
    answer(tab, "Ask me again")
    for _ in 0..3 {
      expect faces_of(tab) != first
      answer(tab, "I knew it")
    }

    expect faces_of(tab) == first and tab.is_visible("3 of 4 known")
    for _ in 0..2 { tab.press("enter") }
    expect tab.is_visible("You knew 3 of 4 on the first try.")
    tab.click("Deal again")
    expect tab.is_visible("0 of 4 known")
  })
}

test "a visitor is dealt only public cards, and a rejected one leaves their round" {
  play(() => {
    team = Team()
    tab = open_tab("/practice")
    expect tab.has_text(css("main"), "There's nothing to practice here")
    team.fill_collection()
    expect becomes_true(5s, () => tab.is_visible("0 of 2 known"))
    team.reject(team.add(who_sees([dog])), 0)
    expect becomes_true(5s, () => tab.is_visible("0 of 1 known")) and faces_of(tab) == ["ᏪᏌ ᏥᎪᏩᏘᎭ."]
  })
}

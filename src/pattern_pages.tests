// The list of patterns and a pattern's own screen, read back as apprentices and elders see them.
import calls { Seen }
import test_tabs { BrowserTab, css, role }
import server/scenarios { wait }
import ../share/examples {
  bear, cat, dog, horse, seeing, some_pairs, ticking, twelve_by_twelve, who_sees,
}
import ../share/wording { Spelling, Wording }
import ./main { play }
import ./people { invited }
import ./screens { badges_of, reject, sample_of, tally_of }
import ./team { Team }
import ./patterns

with scenarios, test_tabs

test "the list opens on what's waiting for an elder, and on everything for an apprentice" {
  play(() => {
    (team, (bo, _)) = (Team(), invited("Bo", :apprentice))
    expect team.elder.open_tab("/patterns").is_visible("Nothing is waiting for an elder.")
    team.approve_pattern(team.add(seeing()), :classroom)
    _ = bo.send(Server.patterns.add(who_sees()))

    elder = team.elder.open_tab("/patterns")
    expect elder.texts(css("[role=tab]"))
      == ["Waiting (1)", "Handed back (0)", "Mine (0)", "All (2)"]
    expect elder.texts(css(".pattern-card .english")) == ["I see the dog."]

    apprentice = team.apprentice.open_tab("/patterns")
    expect apprentice.texts(css(".pattern-card .english")) == ["I see the dog.", "I see a dog."]
    expect tally_of(apprentice) == ["6 waiting", "2 class only"]
    apprentice.click("Mine (1)")
    expect apprentice.texts(css(".pattern-card .eyebrow")) == ["Animals"]

    apprentice.click("All (2)")
    for search in ["horse", "ᎯᎪᏩᏘᎭ", "bo gitli"] {
      apprentice.type("Search", search)
      expect apprentice.texts(css(".pattern-card .eyebrow")) == ["Seeing"]
    }
  })
}

test "a pattern shows a sample with every word, and where its sentences stand" {
  play(() => {
    team = Team()
    id = team.add(who_sees())
    team.approve(id, 0, :everyone)
    for position in [1, 3] { team.approve(id, position, :classroom) }
    tab = team.apprentice.open_tab("/patterns/{id}")
    expect tab.is_visible("These 3 of the 6 sentences use every word at least once.")
    expect sample_of(tab) == ["I see the dog.", "You see the cat.", "I see the horse."]
    expect tab.texts(css(".sample .syllabary")) == ["ᎩᏟ ᏥᎪᏩᏘᎭ.", "ᏪᏌ ᎯᎪᏩᏘᎭ.", "ᏐᏈᎵ ᏥᎪᏩᏘᎭ."]
    expect badges_of(tab) == ["Public", "Class only", "Waiting"]
    expect tally_of(tab) == ["1 public", "2 class only", "3 waiting"]
    expect tab.attribute(css(".bar .is-for_class"), "style")?.contains("flex-grow: 2") == true
  })
}

test "when a sentence of the sample is rejected, its words come back in others" {
  play(() => {
    team = Team()
    id = team.add(who_sees())
    team.reject(id, 4, reason: "Not said that way")
    tab = team.apprentice.open_tab("/patterns/{id}")
    expect sample_of(tab)[2..] == ["I see the horse.", "You see the horse."]
    expect badges_of(tab)[2..] == ["Rejected", "Waiting"]
    expect tab.is_visible("Not said that way")
  })
}

test "the sample has only ticked pairs, and rejections are made up for from those" {
  play(() => {
    team = Team()
    id = team.add(some_pairs())
    tab = team.elder.open_tab("/patterns/{id}")
    fewest: List<Text> = [
      "You see the dog.", "I want the dog.", "I see the cat.", "I see the bear.",
    ]
    expect sample_of(tab) == fewest and tally_of(tab) == ["5 waiting"]
    expect tab.is_visible("These 4 of the 5 sentences use every word at least once.")
    reject(tab, "You see the dog.")
    expect sample_of(tab) == fewest
    reject(tab, "I want the dog.")
    expect sample_of(tab) == fewest + ["I see the dog."]
  })
}

test "with every pair ticked, the sample goes down both lists side by side" {
  play(() => {
    team = Team()
    id = team.add(twelve_by_twelve())
    team.approve_pattern(id, :everyone)
    tab = team.elder.open_tab("/patterns/{id}")
    expect sample_of(tab) == List.filled_by(12, n => "Verb {n + 1} the thing {n + 1}.")
    expect tally_of(tab) == ["144 public"]
  })
}

test "a pattern says which of its words go together" {
  play(() => {
    team = Team()
    tab = team.elder.open_tab("/patterns/{team.add(some_pairs())}")
    expect tab.texts(css(".together li"))
      == ["dog with every word", "cat with I see", "bear with I see"]
    tab.visit("/patterns/{team.add(who_sees())}")
    expect tab.is_visible("Every word for blank 1 goes with every word for blank 2.")
    tab.visit("/patterns/{team.add(seeing())}")
    expect not tab.is_visible("Which words go together")
  })
}

test "a word that goes with more than three quarters of the other list is told by what it lacks" {
  play(() => {
    (team, all) = (Team(), twelve_by_twelve())
    unticked: List<(Int, Int)> = [(2, 3), (2, 7), (4, 10), (4, 11), (4, 12)]
    pairs = all.all_pairs().filter(pair => not unticked.has((pair.first + 1, pair.second + 1)))
    tab = team.elder.open_tab("/patterns/{team.add(Wording { ..all, pairs })}")
    lines = tab.texts(css(".together li"))
    expect lines[..4] == [
      "thing 1 with every word",
      "thing 2 with every word but Verb 3, Verb 7",
      "thing 3 with every word",
      "thing 4 with {List.filled_by(9, n => "Verb {n + 1}").join(", ")}",
    ]
    expect lines[4..] == List.filled_by(8, n => "thing {n + 5} with every word")
  })
}

test "the new pairs that she's told of are still named one by one" {
  play(() => {
    team = Team()
    id = team.add(who_sees([dog]))
    tab = team.elder.open_tab("/patterns/{id}")
    team.update(id, who_sees([dog, cat]))
    wait(3s)
    expect tab.texts(css(".changed li")) == ["cat with I see, You see"]
  })
}

type Past = fresh | partly_approved | handed_back

test "on a phone, the first sentence of 12 words by 12 is on the first screen, and the words unfold" {
  set_time_limit(120s)
  play(() => {
    team = Team()
    long = "[1] [2] {"ᏣᎳᎩ ".repeat(38)}"
    long_frame = Spelling { syllabary: long, phonetics: long, english: long }
    id = team.add(Wording { ..twelve_by_twelve(), frame: each(who_sees().frame, long_frame) })
    past = each(Past.all)
    if past is not :fresh {
      team.approve(id, 0, :everyone)
      team.approve(id, 1, :classroom)
      team.reject(id, 2)
    }

    if past is :handed_back { team.hand_back(id, "Not said. ".repeat(50)) }

    tab = team.elder.open_tab("/patterns")
    tab.resize(390, 800)
    tab.visit("/patterns/{id}")
    sentence = tab.bounding_boxes(css(".sample .syllabary"))[0]
    expect 0 < sentence.y and sentence.y + 40 <= tab.bounding_box(css("nav")).y
    expect not tab.overflows_horizontally(css("html"))
      and not tab.is_visible("Which words go together")
    tab.click("Words and pairs")
    expect tab.is_visible("Which words go together") and tab.is_visible("thing 12")
  })
}

test "a pattern's heading and its card show a pair that goes together" {
  play(() => {
    team = Team()
    id = team.add(ticking(who_sees(), [(0, 1), (1, 0), (2, 0)]))
    tab = team.elder.open_tab("/patterns")
    expect tab.texts(css(".pattern-card .english")) == ["You see the dog."]
    tab.visit("/patterns/{id}")
    expect tab.texts(css(".overview .english"))[0] == "You see the dog."
  })
}

test "a word that's added to an approved pattern is marked" {
  play(() => {
    team = Team()
    id = team.add(who_sees())
    tab = team.elder.open_tab("/patterns/{id}")
    expect not tab.is_visible("Not yet approved")
    team.approve_pattern(id, :everyone)
    team.update(id, who_sees([dog, bear, cat, horse]))
    tab.reload()
    expect tab.count(css(".words small")) == 1
    expect tab.has_text(css(".words li", showing: "Not yet approved"), "bear")
  })
}

test "a learner who has a pattern's address is told why they can't open it" {
  play(() => {
    tab = invited("Lee", :learner).0.open_tab("/patterns/{Team().add(seeing())}")
    expect tab.is_visible("Patterns are only for apprentices and elders.")
    expect not tab.is_visible(role(:link, "Patterns")) and not tab.received_text().contains("gitli")
  })
}

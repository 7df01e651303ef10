import server/scenarios { TestClient, anonymous }
import ../share/examples { bear, cat, dog, horse, seeing, who_sees }
import ../share/wording { Spelling, Wording }
import ./account { joined, signed_in }
import ./main { play }
import ./people { invited, listed }
import ./team { Team, browsed }

test "visitors and newcomers get what's public, and learners get the class's too" with scenarios {
  play(() => {
    (team, (lee, lee_id)) = (Team(), invited("Lee", :learner))
    id = team.add(seeing([dog, cat, horse, bear]))
    team.approve(id, 0, :everyone)
    team.approve(id, 1, :classroom)
    team.approve(id, 2, :everyone)
    team.reject(id, 2)
    expect browsed(anonymous()) == ["I see a dog."]
    expect browsed(joined("mal")) == ["I see a dog."]
    expect browsed(lee) == ["I see a cat.", "I see a dog."]

    admin = signed_in("admin")
    admin.send(Server.people.set_role(listed(admin, lee_id), :newcomer))
    expect browsed(lee) == ["I see a dog."]
  })
}

test "a sentence that two patterns make is listed once, until both have gone" with scenarios {
  play(() => {
    team = Team()
    (first, second) = (team.add(seeing([dog])), team.add(seeing([dog, cat])))
    for id in [copy first, copy second] { team.approve_pattern(id, :everyone) }
    expect browsed(anonymous()) == ["I see a cat.", "I see a dog."]
    team.delete(second)
    expect browsed(anonymous()) == ["I see a dog."]
    team.delete(first)
    expect browsed(anonymous()).is_empty()
  })
}

test "a search finds syllabary in either case, phonetics and English" with scenarios {
  play(() => {
    team = Team()
    for wording in [seeing(), who_sees([dog])] {
      team.approve_pattern(team.add(wording), :everyone)
    }

    for search in ["ᏪᏌ", "ꮺꮜ", "we-sa", "CAT see"] {
      expect browsed(anonymous(), search: search) == ["I see a cat."]
    }

    expect browsed(anonymous(), topic: "Seeing", search: "ᎩᏟ")
      == ["I see the dog.", "You see the dog."]
    expect browsed(anonymous(), search: "cat dog").is_empty()
  })
}

test "a pasted space doesn't make another topic, or spoil a search" with scenarios {
  play(() => {
    team = Team()
    space = each("\u{A0}", "\u{2009}", "\u{3000}")
    padded = Spelling { ..cat, english: "{space}cat{space}" }
    for wording in [seeing([dog]), Wording { ..seeing([padded]), topic: "Animals{space}" }] {
      team.approve_pattern(team.add(wording), :everyone)
    }

    expect browsed(anonymous(), topic: "Animals") == ["I see a cat.", "I see a dog."]
    expect browsed(anonymous(), search: "dog{space}see{space}") == ["I see a dog."]
  })
}

// Searches are built from these, and so are the sentence's lines.
const pieces: List<Text> = ["ᎩᏟ", "ꮺ", "Ꮺ", "gi", "Í", "i\u{301}", "-", "Dog", "’", "'", ".", " "]

type Piece = Int where 0 <= it < 12

fn text_of(chosen: [Piece]) -> Text { chosen[..min(8, chosen.size)].map(i => pieces[i]).join("") }

test "a sentence is found just if each word of the search is in one of its lines" (
  letters: List<Piece>,
  sounds: List<Piece>,
  meaning: List<Piece>,
  typed: List<Piece>,
) {
  (cherokee, phonetics, english) = (text_of(letters), text_of(sounds), text_of(meaning))
  sentence = Sentence {
    topic: "Any",
    spelling: Spelling { syllabary: cherokee, phonetics, english },
  }

  search = text_of(typed)
  is_found = search.words().all(word => match syllabary.letters_of(word) {
    "" => text_search.contains(english, word)
      or text_search.contains(phonetics.replace("-", ""), word.replace("-", ""))
    wanted => syllabary.letters_of(cherokee).contains(wanted)
  })

  card = Card { id: "1", sentence, is_public: true }
  expect results_from([card], "", search, 1).found == if is_found { 1 } else { 0 }
}

test "the pages have each sentence once, and one that's out of range gives the nearest"
    with scenarios {
  play(() => {
    team = Team()
    animals = List.filled_by(12, n => Spelling { ..dog, english: "dog {n}" })
    for wording in [who_sees(animals), seeing([cat])] {
      team.approve_pattern(team.add(wording), :everyone)
    }

    pages = [-5, 1, 2, 99].map(page => anonymous().send(Server.collection.browse("", "", page)))
    expect pages.map(it => (it.page, it.cards.size)) == [(1, 24), (1, 24), (2, 1), (2, 1)]
    expect Set.of((pages[1].cards + pages[2].cards).map(card => card.id)).size == 25
    expect pages[2].topics
      == [Topic { name: "Animals", count: 1 }, Topic { name: "Seeing", count: 24 }]
  })
}

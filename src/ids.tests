import ../share/examples { dog }
import ../share/wording { Spelling }

// Saved decisions are found by these ids, so if one changed, every rejection would be lost.
test "ids never change" {
  sentence = Sentence { topic: "Animals", spelling: dog }
  expect text_id(sentence) == "3d16305e149e2c6add30b59de8b238dffe027a30814921bd2c691b18cfe88ae6"
  expect sentence_id(sentence) == "09b21a4db06a0f6a6e3c464bc3e325ccd6b996838f779d2589bee68ae0f3a1a4"
  expect spelling_id(dog) == "43ffde56c86d06d67e880602ace74f0713d49ef13d9e0368f003b7c863536612"
}

test "moving a letter from one line to the next makes another sentence, but the same text" {
  first = Sentence { topic: "Animals", spelling: dog }
  second = Sentence { ..first, spelling: Spelling { ..dog, phonetics: "gitlid", english: "og" } }
  expect sentence_id(first) != sentence_id(second) and text_id(first) == text_id(second)
}

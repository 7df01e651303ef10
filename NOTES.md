# Notes

## Open questions
There are none.

## Rules that must always hold

### Who may see and do what
| Person | Sees | Does |
|-|-|-|
| Visitor, or a newcomer who has joined but hasn't been let in | Sentences approved for the public | Browses and practices |
| Learner | Those, and sentences approved for class | The same |
| Apprentice | Those, and every pattern, rejection and note | Writes patterns, and edits or deletes their own |
| Elder | The same as an apprentice | Approves, rejects, hands back, and takes her decisions back. Writes, edits or deletes any pattern, and renames topics |
| Coordinator | The same, and everyone's email address | Lets people in and gives roles. Writes, edits or deletes any pattern, and renames topics. Can't approve or reject |

### The rules
1. Only an elder approves or rejects anything, or takes an approval or a rejection back.
2. Learners and visitors see no sentence that an elder hasn't approved.
3. A rejected sentence stays out, whichever pattern makes it, whenever that was written, and whatever has been approved before or since.
4. An approval never extends to words added, or pairs ticked, after she looked. It's for the exact syllabary, phonetics, English and topic that the pattern had on her screen.
5. What's approved only for class never reaches a visitor or a newcomer, even as a count, a topic or a search result.
6. The sample uses every word of its pattern, and only pairs that go together.
7. The app never spells anything. Every letter of a sentence was typed by a person.
8. An apprentice can't change or delete someone else's pattern.
9. A pair that isn't ticked never reaches a learner or a visitor through that pattern.
10. A rename moves all of a topic's patterns, or none. Only an elder or a coordinator makes one.
11. A rename changes no word, spelling or pair, and no pattern of another topic.
12. However she comes back to a pattern, she can't approve a word that was added meanwhile without being told of it, or starting again from the top.
13. Approving a whole pattern never gives visitors a sentence that she kept for class by itself and hasn't opened, even once it's renamed or corrected.
14. Approving a whole pattern never takes in the correction of a sentence that stands rejected, until she decides on that correction.

## Other rules that a user would notice

### Writing a pattern
- Every sentence and word is typed all three ways. The only thing that the app changes is to drop spaces at the ends of a field.
- A list has 1 to 12 words. A topic has up to 40 characters, a word 60, a pattern's line 160, and an elder's note 500.
- A syllabary field takes syllabary, spaces, punctuation and tone marks. Latin letters and digits are refused, since some look just like syllabary.
- No field takes a zero-width space, a line break, a direction override or their kin, such as a word joiner or a right-to-left mark. The refusal says which it is, and what it comes after. Other invisible characters, such as a soft hyphen or the joiners in an emoji, are accepted everywhere but in syllabary.
- A pattern that an earlier release saved, and that the editor would now refuse, can still be decided on. It has to be mended before it's saved again. Until then it stops its topic's rename, which names it, unless the new name is what mends it.
- A key on the chart works at the field's caret, or on the part that's selected. If the whole field is selected, as it is by Tab, the key works at its end.
- The editor counts the ticked pairs, and shows the sample as the elder will get it, with its rejected sentences pointed out.
- A saved pattern goes straight to the elders. Unsent typing and ticks stay on the apprentice's device.

### Pairs
- In a pattern with two blanks, whoever may edit it can tick or untick each pair of words, or all of one word's pairs at once.
- A pattern starts with every pair ticked. A new word goes with every word while no pair is unticked, and otherwise starts with none. Respelling a word doesn't change its pairs, and removing one leaves the others' alone.
- Every word needs a pair. Otherwise saving is refused, naming the word.
- An unticked pair isn't counted, listed, approved or rejected with its pattern, so another pattern may still make that text.
- If two people change a pattern's ticks at once, the second to save is asked whose to use.
- Where two words of a list have the same English, the ticks and messages name them in Cherokee too.

### Renaming a topic
- It's offered on Patterns. Topics match exactly, so "animals" and "Animals" are two. The new name follows the editor's rules, and one that's the same as the old changes nothing.
- They're first told which patterns will move, how many approved sentences will go back to waiting, and whether two topics will become one. If any of that has changed when they confirm, it's refused, and they see how it stands. Other edits don't stop it, and nor does a pattern that has left and come back.
- A pattern that moves has the same author, and counts as changed just then.
- Someone who has a pattern open in the editor when only its topic changes gets the new name, loses nothing that they've typed, and saves with one press. A save that's sent before their page has heard is refused once. If they've changed the topic too, they're asked which to use.

### What the elder reads
- She can see which words go with which. Each word for blank 1 goes "with every word", or "with every word but" the rest if it has more than three quarters of the other list, and otherwise its partners are listed. With every pair ticked, that's one line.
- On a phone the words are folded away, and a long heading or note is shortened until they're unfolded, so that her first sentence begins on the first screen.
- The sample is the fewest sentences that use every word, and the same pattern always gives the same one. With every pair ticked, it goes down both lists side by side. If one of its sentences is rejected, others are added so that its words are still shown.
- When she opens a pattern that has both approved and waiting sentences, or reads it again, she first gets a sample of the waiting ones: the fewest that use every word in them. Approving one leaves it in place and brings in no other. Rejections are made up for from the waiting ones. Only an elder gets this sample, and the ordinary one and the full list are beside it.
- Kept sentences and corrections are marked in the samples and the full list, unless they're public or rejected. Waiting ones that a sample leaves out are listed under it.
- If a pattern is edited or renamed while she has it open, she's told of any new words, pairs or topic, and has to say that she'll read it again before she can decide.
- Back, Forward and a reload give her that notice too, until she answers it. It compares the pattern with what she read at that place in the tab's history, so it doesn't name a pair that was unticked and ticked again while she was away. Opening the pattern by a link starts at the top with no notice, and so does coming back once the tab has forgotten what she read, as it does at a sign-out.

### Approving and handing back
- An approval is for one sentence of one pattern, so a copy of the pattern waits for its own. Two pairs of one pattern that spell the very same sentence, all three ways, share one.
- An approval ends when its pattern stops making that very sentence, whether by an edit, an unticked pair, a rename or a deletion, and whoever does that. The editor warns of it, and the pattern's other approvals stay. If the sentence comes back, it waits again.
- Approving, handing back or deleting a whole pattern is refused if it has been edited or renamed since the screen showed it, or its note has changed. So it is if any of its sentences stands differently, has gained or lost a mark, or has been held or let out since.
- An approval of a single sentence counts even if its pair was unticked and ticked again while it was on its way, since she read that very sentence.
- Handing a pattern back rejects nothing. It leaves the waiting list until it's edited, and a rename doesn't count as that. The note goes when the whole pattern is approved or handed back again.

### Rejections and corrections
- Two sentences have the same *text* if they have the same syllabary letters in the same order, whatever the spacing, punctuation, tone marks, case, phonetics or English. A rejection is of a text, so a sentence that was rejected only for its translation stays out once that's corrected.
- Rejecting a whole pattern rejects each text that it made when she looked.
- A rejection lasts until an elder takes it back, even if its pattern is deleted. Its sentences then wait for a new approval.
- If two elders reject the same text, only the first's name and reason are saved, and one "Take back" undoes it.
- After an edit, a word is the same if it's spelled the same all three ways, even after being removed. Otherwise it's the same if its row was retyped, so "bear" typed over "dog" counts as a respelling.
- A sentence that isn't already public is a *correction* if any text that it has had stands rejected, whichever pattern that was rejected in, and even if the rejection came after the edit. Neither kind of "Approve all" changes it, and her question counts it.
- It stops being one when she approves it singly or by ticking, or takes the rejection back. If she rejects the correction too, she has to take both back.

### What stays in class
- Approving a sentence for class *holds* its text. While a text is held, its approved sentences in every pattern are "Class only", even those that were public. Pressing "Class only" on a sentence, singly or by ticking, also *keeps* that sentence.
- Holds and keeps outlast edits, unticking, renames, undos, a rejection that's taken back, and the pattern's deletion.
- Pressing "Public" on a sentence, singly or by ticking, opens it and ends every hold on its text. It opens no other sentence with that text.
- A kept sentence stays kept until she presses "Public" on that very sentence in that pattern. Until she has done so on its three lines somewhere, they're kept in any other pattern that makes them too.
- "Approve all for the public" ends that pattern's own holds, and so opens what was approved for class with it. It doesn't open a kept sentence, or a text that's held by a single sentence's approval or by another pattern's. Her question counts all that stay in class.
- If a kept sentence is waiting, "Approve all for the public" approves it for class. That holds its text, unless the text is already approved somewhere.
- A sentence that's in class stays there when its text is opened elsewhere, even if it was once public, and even if its whole pattern is then approved for the public. She opens it in the sample, or by ticking it. Unless it's kept, one that's then undone or edited waits like any new sentence, and one that's approved for class again with its pattern is opened with it.

### People and practice
- "Waiting to be let in" shows each whole name and address by its button, on any screen.
- A coordinator's change to someone's role, or disabling them, is refused if another has changed either since it was shown.
- An elder's decisions stand after she's been disabled or given another role.
- Learners and visitors aren't told who wrote or approved a sentence.
- A round of practice has up to ten cards, and nothing about it is saved.

### Limits
- Data from before there were keeps doesn't say which sentence she chose. So the first start on it keeps each one whose text was held by a single sentence's approval, and each that was in class for any reason but its own pattern's approval.
- The collection is meant for fewer than 70,000 approved sentences, or 20,000 of the longest. Nothing stops or warns of more being approved, but browsing and practicing then begin to fail.
- A visitor can guess roughly how much is in class by timing replies, which take about 1 ms longer for each 1,000 class sentences. That gives away no word or topic.
- No Cherokee font is shipped. A device that has none shows each letter as a box, and the page doesn't say why.

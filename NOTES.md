# Notes

## Open questions
1. **Should other invisible characters be refused too?** The ticket names three kinds, and says that an emoji is accepted. So outside syllabary, a soft hyphen or a stray joiner still gets in, and could make a look-alike topic.

## Rules that must always hold

### Who may see and do what
| Person | Sees | Does |
|-|-|-|
| Visitor, or a newcomer who has joined but hasn't been let in | Sentences approved for the public | Browses and practices |
| Learner | Those, and sentences approved for class | The same |
| Apprentice | Those, and every pattern, rejection and note | Writes patterns, and edits or deletes their own |
| Elder | The same as an apprentice | Approves, rejects, hands back, and takes her decisions back. Writes, edits or deletes any pattern, and renames topics |
| Coordinator | The same, and everyone's email address | Lets people in and gives roles. Writes, edits or deletes any pattern, and renames topics. Can't approve or reject |

### The rules
1. Only an elder approves or rejects anything, or takes an approval or a rejection back.
2. Learners and visitors see no sentence that an elder hasn't approved.
3. A rejected sentence stays out, whichever pattern makes it, whenever that was written, and whatever has been approved before or since.
4. An approval never extends to words added, or pairs ticked, after she looked. It's for the exact syllabary, phonetics, English and topic that the pattern had on her screen.
5. What's approved only for class never reaches a visitor or a newcomer, even as a count, a topic or a search result.
6. The sample uses every word of its pattern, and only pairs that go together.
7. The app never spells anything. Every letter of a sentence was typed by a person.
8. An apprentice can't change or delete someone else's pattern.
9. A pair that isn't ticked never reaches a learner or a visitor through that pattern.
10. A rename moves all of a topic's patterns, or none. Only an elder or a coordinator makes one.
11. A rename changes no word, spelling or pair, and no pattern of another topic.
12. However she comes back to a pattern, she can't approve a word that was added meanwhile without being told of it, or starting again from the top.
13. Approving a whole pattern never gives visitors a sentence that she kept for class by itself and hasn't opened, even once it's renamed or corrected.
14. Approving a whole pattern never takes in the correction of a sentence that stands rejected, until she decides on that correction.

## Other rules that a user would notice

### Writing a pattern
- Every sentence and word is typed all three ways. The only thing that the app changes is to drop spaces at the ends of a field.
- A syllabary field takes syllabary, spaces, punctuation and tone marks. Latin letters and digits are refused, since some look just like syllabary.
- No field takes a zero-width space, a line break or a direction override, and nor does a topic's new name. That includes their kin, such as a word joiner or a right-to-left mark. The refusal says which it is, and what it comes after. Other invisible characters, such as a soft hyphen or the joiners in an emoji, are only refused in syllabary.
- A pattern that's already saved with one stays as it is, with its approvals, and can still be decided on. It has to be taken out before the pattern is saved again, and a rename does that for a topic.
- A key on the chart works at the field's caret, or on the part that's selected. If the whole field is selected, as it is by Tab, the key works at its end.
- A list has 1 to 12 words. A topic has up to 40 characters, a word 60, a pattern's line 160, and an elder's note 500.
- A saved pattern goes straight to the elders. Unsent typing and ticks stay on the apprentice's device.
- Editing a pattern keeps the approvals of the sentences that haven't changed. A word that's removed and put back waits again, and so does everything if the topic or the sentence changes.
- The editor counts the ticked pairs, and shows the ordinary sample as the elder will get it, with rejected sentences marked.

### Pairs
- In a pattern with two blanks, whoever may edit it can tick or untick each pair of words, or all of one word's pairs at once.
- A pattern starts with every pair ticked, and so does one that was saved before there were pairs. A new word goes with every word while no pair is unticked, and otherwise starts with none.
- Respelling a word keeps its pairs, and removing one leaves the others' alone.
- Every word needs a pair. Otherwise saving is refused, naming the word.
- A pattern makes only its ticked pairs. The others aren't counted, listed, approved or rejected with it.
- Unticking isn't rejecting, so another pattern may still make that text.
- Changing pairs is an edit. Unticking ends that sentence's approval, and the editor warns of it. A pair that's ticked, or ticked again, waits for an elder unless its text is rejected. What was kept for class stays kept.
- An approval is of a sentence's exact words. So two pairs of one pattern that spell the very same sentence, all three ways, share one.
- An approval of a single sentence counts even if its pair was unticked and ticked again while it was on its way, since she read that very sentence. One of a whole pattern is refused.
- If two people change a pattern's ticks at once, the second to save is asked whose to keep.
- Where two words of a list have the same English, the ticks and messages name them in Cherokee too.

### Renaming a topic
- It's offered on Patterns. Topics match exactly, so "animals" and "Animals" are two. The new name follows the editor's rules, and one that's the same as the old changes nothing.
- They're first told which patterns will move, how many approved sentences will go back to waiting, and whether two topics will become one. If any of that has changed when they confirm, it's refused, and they see how it stands. Other edits don't stop it, and nor does a pattern that has left and come back.
- A pattern that moves keeps its author, and counts as changed just then. Its approvals end, whoever renames it, and what was rejected or kept for class stays so.
- If an earlier release saved a pattern that the editor would now refuse, the rename of its topic is refused, naming it.
- A rename doesn't answer an elder's note, so a pattern that was handed back stays handed back.
- Someone who has one of the patterns open in the editor gets the new name, keeps what they've typed, and saves with one press. So does someone whose pattern has only had its topic edited. A save that's sent before their page has heard is refused once, and loses nothing. If they've changed the topic too, they're asked which to keep.

### What the elder reads
- She can see which words go with which. Each word for blank 1 goes "with every word", or "with every word but" the rest if it has more than three quarters of the other list, and otherwise its partners are listed. With every pair ticked, that's one line.
- On a phone the words are folded away, and a long heading or note is shortened until they're unfolded, so that her first sentence begins on the first screen.
- The sample is the fewest sentences that use every word, and the same pattern always gives the same one. With every pair ticked, it goes down both lists side by side.
- If a sentence of the sample is rejected, others are added so that its words are still shown.
- When she opens a pattern that has both approved and waiting sentences, or reads it again, she first gets a sample of the waiting ones: the fewest that use every word in them. Approving one leaves it in place and brings in no other. Rejections are made up for from the waiting ones. Only an elder gets this sample, and the ordinary one and the full list are beside it.
- If a pattern is edited while she has it open, she's told which words and pairs were added, and has to say that she'll read it again before she can decide. The same goes if its topic is renamed, and she's told the new name.
- Back, Forward and a reload give her that notice too, until she answers it. It compares the pattern with what she read at that place in the tab's history, so it doesn't name a pair that was unticked and ticked again while she was away. Opening the pattern by a link starts at the top with no notice, and so does coming back once the tab has forgotten what she read, as it does at a sign-out.

### Deciding
- Two sentences are the same text if they have the same syllabary letters in the same order, whatever the spacing, punctuation, tone marks, case, phonetics or English. So one that was rejected only for its translation stays out once that's corrected.
- An elder can take a rejection back. Its sentences then wait for a new approval.
- Rejecting a whole pattern rejects each text that it made when she looked, in other patterns too.
- If two elders reject the same text, only the first's name and reason are kept, and one "Take back" undoes it.
- If a text is approved for class in one place and for the public in another, class wins until an elder opens that very sentence. So a public sentence that went into class with another pattern doesn't come back when that pattern is opened.
- An approval is for one pattern. A copy of that pattern waits for its own.
- Approving a whole pattern for class takes its public sentences back into class.
- Opening a sentence never opens another that has the same text.
- Approving a whole pattern for the public opens what was approved for class with that pattern. It doesn't open a text that was kept for class by itself or with another pattern, even if that approval has since been undone or its pattern deleted.
- Once a text has been opened in one place, its class sentences elsewhere stay in class even if their whole pattern is approved for the public. She opens them in the sample, or by ticking them. Unless she kept it by itself, one that's then undone or edited waits like any new sentence, and one that's approved for class again with its pattern is opened with it.
- A sentence that she kept for class by itself, singly or by ticking, stays kept until she opens that very sentence in that pattern. It outlasts renames, edits, undos, and a rejection that's taken back. Until she has opened its three lines somewhere, they're kept in any other pattern that makes them too.
- If such a sentence is waiting, "Approve all for the public" approves it for class. Waiting sentences with the same text then stay in class with it, unless that text is already approved somewhere. Her question counts all that stay.
- A decision on a whole pattern is refused if any of its sentences stands differently than on her screen, or has been kept for class or let out since, or has gained or lost a mark, or if its note has changed. So is deleting it.
- Handing a pattern back rejects nothing. It leaves the waiting list until it's edited, and the note goes when the whole pattern is approved or handed back again.
- Deleting a pattern takes its sentences from learners. Its rejections stay.

### Corrections
- The same words of the same pattern make the corrected sentence, however they or the line were respelled. A word is the same if it's spelled the same all three ways, even after being removed. Otherwise it's the same if its row was retyped, so "bear" typed over "dog" counts as a respelling.
- A sentence is the correction of a rejected one if any text that it has had stands rejected, whichever pattern that was rejected in, and even if the rejection came after the edit. Both kinds of "Approve all" leave it as it is, and her question counts it.
- That mark goes when she approves the sentence singly or by ticking, or takes the rejection back. If she rejects the correction too, she has to take both back to clear it. A sentence that's already public isn't marked.
- Kept sentences and corrections are marked in the samples and the full list. Waiting ones that a sample leaves out are listed under it.

### People and practice
- "Waiting to be let in" shows each whole name and address by its button, on any screen.
- A coordinator's change to someone's role, or disabling them, is refused if another has changed either since it was shown.
- An elder's decisions stand after she's been disabled or given another role.
- Learners and visitors aren't told who wrote or approved a sentence.
- A round of practice has up to ten cards, and nothing about it is saved.

### Limits
- Older data doesn't say which sentence she kept by itself. So at its first start this release keeps each one whose text was kept that way, and each that was in class for any reason but its own pattern's approval.
- The collection is meant for fewer than 70,000 approved sentences, or 20,000 of the longest. Nothing stops more being approved, but browsing and practicing then begin to fail.
- A visitor can guess roughly how much is kept for class by timing replies, which take about 1 ms longer for each 1,000 class sentences. That gives away no word or topic.
- No Cherokee font is shipped.

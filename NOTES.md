# Notes

## Open questions
The brief is silent on these. Where there's a choice, we show less until the owner says otherwise.

- **What is "the same text"?** We take it to be the same syllabary letters in the same order, whatever the spacing, punctuation, tone marks, case, phonetics or English. So a sentence that was rejected only for its translation stays out once that's corrected, until an elder takes the rejection back. For such a slip she can hand the pattern back instead.
- **Is a rejection forever?** We let an elder take one back, since a slip of the finger would otherwise ban a good sentence for good. Its sentences then wait for a new approval. Nobody else can.
- **What if one text is approved for class in one place, and for the public in another?** Class wins, until an elder opens that very sentence to the public. So a public sentence that went into class because its text was kept there in another pattern doesn't come back when that pattern is opened. She has to open it again. The alternative is that it comes back by itself, while its badge said "Class only".
- **Does rejecting a whole pattern reject its sentences in other patterns too?** Yes, all those that it made when she looked.
- **If two elders reject the same text, whose reason is kept?** The first's. The second is told that it's rejected, but her name and reason aren't saved, and one "Take back" undoes it. The alternative is to list both.
- **May a visitor guess roughly how much is kept for class?** Today they could, by timing replies, which take about 1 ms longer for each 1,000 class sentences. That gives away no word or topic. The alternative is to save public sentences apart.
- **How large will the collection get?** We assume fewer than 70,000 approved sentences, or 20,000 of the longest. Nothing stops more being approved, but browsing and practicing then begin to fail, as README.md says. More would need an index for topics and searches.

## Rules that must always hold

### Who may see and do what
| Person | Sees | Does |
|-|-|-|
| Visitor, or a newcomer who has joined but hasn't been let in | Sentences approved for the public | Browses and practices |
| Learner | Those, and sentences approved for class | The same |
| Apprentice | Those, and every pattern, rejection and note | Writes patterns, and edits or deletes their own |
| Elder | The same as an apprentice | Approves, rejects, hands back, and takes her decisions back. Writes, edits or deletes any pattern |
| Coordinator | The same, and everyone's email address | Lets people in and gives roles. Writes, edits or deletes any pattern. Can't approve or reject |

### The rules
1. Only an elder approves or rejects anything, or takes an approval or a rejection back.
2. Learners and visitors see no sentence that an elder hasn't approved.
3. A rejected sentence stays out, whichever pattern makes it, whenever that was written, and whatever has been approved before or since.
4. An approval never extends to words added after she looked. It's for the exact syllabary, phonetics, English and topic that the pattern had on her screen.
5. What's approved only for class never reaches a visitor or a newcomer, even as a count, a topic or a search result.
6. The sample uses every word of its pattern.
7. The app never spells anything. Every letter of a sentence was typed by a person.
8. An apprentice can't change or delete someone else's pattern.

## Other rules that a user would notice
- Every sentence and word is typed all three ways. The only thing that the app changes is to drop spaces at the ends of a field.
- A syllabary field takes syllabary, spaces, punctuation and tone marks. Latin letters and digits are refused, since some look just like syllabary.
- A list has 1 to 12 words. A topic has up to 40 characters, a word 60, a pattern's line 160, and an elder's note 500.
- A saved pattern goes straight to the elders. Unsent typing stays on the apprentice's device.
- Editing a pattern keeps the approvals of the sentences that haven't changed. A word that's removed and put back waits again, and so does everything if the topic or the sentence changes.
- An approval is for one pattern. A copy of that pattern waits for its own.
- Approving a whole pattern for class takes its public sentences back into class.
- Opening a sentence never opens another that has the same text.
- Approving a whole pattern for the public opens what was approved for class with that pattern. It doesn't open a text that was kept for class by itself or with another pattern, even if that approval has since been undone or its pattern deleted.
- Once a text has been opened in one place, its class sentences elsewhere stay in class even if their whole pattern is approved for the public. She opens them in the sample, or by ticking them. One that's then undone or edited waits like any new sentence, and one that's approved for class again with its pattern is opened with it.
- If a sentence of the sample is rejected, others are added so that its words are still shown.
- If a pattern is edited while an elder has it open, she has to say that she'll read it again before she can decide.
- A decision on a whole pattern is refused if any of its sentences stands differently than on her screen, or has been kept for class or let out since, or if its note has changed. So is deleting it.
- Handing a pattern back rejects nothing. It leaves the waiting list until it's edited, and the note goes when the whole pattern is approved or handed back again.
- Deleting a pattern takes its sentences from learners. Its rejections stay.
- A coordinator's change to someone's role, or disabling them, is refused if another has changed either since it was shown.
- An elder's decisions stand after she's been disabled or given another role.
- Learners and visitors aren't told who wrote or approved a sentence.
- A round of practice has up to ten cards, and nothing about it is saved.

# Notes

## Open questions
The brief is silent on these. Each has the answer that shows less, until the owner says otherwise.

- **What is "the same text"?** We take it to be the same syllabary letters in the same order, whatever the spacing, punctuation, tone marks, case, phonetics or English. So a sentence that was rejected only for its translation stays out once that's corrected, until an elder takes the rejection back. For such a slip she can hand the pattern back instead.
- **Is a rejection forever?** We let an elder take one back, since a slip of the finger would otherwise ban a good sentence for good. Its sentences then wait for a new approval. Nobody else can.
- **What if one text is approved for class in one place, and for the public in another?** Class wins, until an elder opens that very sentence to the public.
- **Does rejecting a whole pattern reject its sentences in other patterns too?** Yes, all those that it made when she looked.

## Rules that must always hold

### Who may see and do what
| Person | Sees | Does |
|-|-|-|
| Visitor, or a newcomer who has joined but hasn't been let in | Sentences approved for the public | Browses and practices |
| Learner | Those, and sentences approved for class | The same |
| Apprentice | Those, and every pattern, rejection and note | Writes patterns, and edits or deletes their own |
| Elder | The same as an apprentice | Approves, rejects, hands back, and takes her decisions back. Writes, edits or deletes any pattern |
| Coordinator | The same, and everyone's email address | Lets people in and gives roles. Writes, edits or deletes any pattern. Can't approve or reject |

### The rules
1. Only an elder approves or rejects anything, or takes a rejection back.
2. Learners and visitors see no sentence that an elder hasn't approved.
3. A rejected sentence stays out, whichever pattern makes it, whenever that was written, and whatever has been approved before or since.
4. An approval never extends to words added after she looked. It's for the exact syllabary, phonetics, English and topic that the pattern had on her screen.
5. What's approved only for class never reaches a visitor or a newcomer, even as a count, a topic or a search result.
6. The sample uses every word of its pattern.
7. The app never spells anything. Every letter of a sentence was typed by a person.
8. An apprentice can't change or delete someone else's pattern.

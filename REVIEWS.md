# Reviews

Since these reviews, the first one's bugs 1 and 2 and the second one's bugs 1 and 2 have been fixed. So has the first thing that each left for the owner to decide, and the owner has said that approvals don't outlast a rename. The rest are still open.

## 2027-01-09, at be43ef5
I ran the built server, and its page in Chromium at a desktop's and a phone's size. These held up:
- Sixteen calls, each as a visitor, a newcomer, a learner and another apprentice. A learner demoted with a page open, and a draft left behind at sign-out.
- Two renames racing an approval, a kill during a rename, and the same rename sent again after the restart.
- Renaming 69,840 ordinary sentences, and 19,872 of the longest. Each took under a second.
- A rename while an editor was open, offline or closed with a draft. Topics with `&`, `#`, emoji and invisible characters.
- Both samples and "Which words go together" on the real page, against my own answers, for 25 random patterns of up to 12 by 12.

### Bugs, worst first
1. **After a rename, a sentence that she kept for class goes to visitors with no warning.**
   - Input: a pattern in "Anmals" has "dog" and "cat", by "He sees" and "She sees", which are both ᎠᎪᏩᏘᎭ. The elder marks "She sees the dog." Class only, and then "He sees the dog." Public. A coordinator renames the topic to "Animals". She presses "Approve all for the public", and confirms.
   - Right: "She sees the dog." stays in class, and she's told so, as happens without the rename. SPEC.md says that class material never reaches visitors, and NOTES.md says of a rename that "what was rejected or kept for class stays so".
   - Seen: nothing on her screen or in the question mentions class, and a visitor then gets all four sentences.
   - The same happens if its pair is unticked and ticked again in place of the rename, though NOTES.md says there too that it "stays kept". It also happens when the text is public nowhere: she keeps "I see a dog." for class, opens the same Cherokee in another pattern and undoes that, and then comes the rename.
2. **The chart wipes out a syllabary field that was only tabbed through.**
   - Input: edit a pattern whose second word is ᏪᏌ. Press Tab from the first word's phonetics to the second's. Then click the second word's chart, and "i".
   - Right: ᏪᏌᎢ, as when the field hasn't been visited. Nothing in it looks selected.
   - Seen: the field holds just Ꭲ, the browser's undo doesn't bring the rest back, and Save accepts it. The sentence's own line goes the same way: "[1] ᏥᎪᏩᏘᎭ." became "Ꭰ". Tab can't reach a chart's button from above without passing through its field.
3. **"Keep mine" ticks a pair that nobody ticked.**
   - Input: "dog", "cat" and "horse" by "I see" and "You see", with only horse and "You see" unticked. The author respells "horse" in the editor, while an elder removes it and saves. The author presses Save, "Keep mine" and Save.
   - Right: that pair stays unticked. NOTES.md says that respelling a word keeps its pairs.
   - Seen: its box ticks itself, the only question is about the removed row, and the pattern now makes "You see the horse." That waits for an elder, but "Approve all" takes it in.
4. **An approval replaces the cards of a round that's being practiced.**
   - Input: ten sentences are public. A visitor has "9 of 10 known", and has turned the last card. An elder approves a pattern of 144 for the public.
   - Right: they finish their ten. NOTES.md says that a round has up to ten cards.
   - Seen: the card vanishes unanswered, and they're at "2 of 10 known" with new cards, so that round takes 17.
5. **The elder isn't told which word was respelled, if two have the same English.**
   - Input: a list has "I see" twice, as ᏥᎪᏩᏘᎭ and ᏥᎪᏘᎭ. The author respells the second while she's reading.
   - Right: it's named in Cherokee too, as NOTES.md says of messages about such words.
   - Seen: "New or respelled: I see."
6. **Patterns doesn't find a card by the sentence that's on it.**
   - Input: search Patterns for "I see the dog." or "ᎩᏟ ᏥᎪᏩᏘᎭ.", where a card shows just that from the frames "[2] the [1]." and "[1] [2].".
   - Right: that card is found, as it is by "I see the dog" with no full stop.
   - Seen: it's left out. Lower-case syllabary (ꭹꮯ for ᎩᏟ) finds nothing there either, though it does on Browse.
7. **A long topic with no spaces makes Browse wider than a phone.** With an approved sentence in a topic of 40 W's, the page should fit 390 px, as Practice, Patterns and the editor do. It's 595 px wide. Ordinary topics of 40 characters fit.

### For the owner to decide
README.md or NOTES.md names each of these. I tried them, and each could hurt someone.
- **An edit or an undo forgets "Class only" just as the rename in bug 1 does.** An apprentice only has to change the English's full stop. NOTES.md allows this, so settle it with bug 1.
- **A coordinator, who can't approve, can end every approval in a topic** by renaming it. Renaming it back restores none, and nothing records which sentences she had approved. This is NOTES.md's open question.
- **A second elder's rejection of a text is accepted and not kept.** Edna's "typo" stayed, and Ed's "never say this" was dropped. Edna's "Take back" then undid both, and she never saw his.
- **A statement and its question are one text, if only the mark differs.** Rejecting "ᎩᏟ ᏥᎪᏩᏘᎭ." also rejected "ᎩᏟ ᏥᎪᏩᏘᎭ?".
- **Approving one pattern for class takes another's public sentences from visitors,** if they have the same text, and the question that she's asked doesn't say so. They didn't come back when she opened the first pattern.
- **Nothing warns before the collection is too large.** With 144,000 approved for class, Browse and Practice gave the elder error 507. Patterns still worked.
- **A visitor can tell by timing that there's class material.** An empty Browse took 0.2 ms with none, and 10 ms with 14,400 class sentences.
- **A device with no Cherokee font shows every letter as a box,** even on the chart, and the page doesn't say why.

## 2027-01-09, a second review, at 08cebdc
The code is the same as above. I looked where that review didn't, and didn't try its bugs again. I ran the built server, and its page in Chromium at a desktop's and a phone's size. These held up:
- Joining, invitations, changing a password, and two coordinators demoting each other at once. Signing out while offline, with a second tab open, and before pressing Back.
- Double clicks on "Let in", "Remove", "Send to the elder" and a flash card. Decisions on a slow or broken connection, and another elder's while a question was open.
- A word changed while the elder's page was offline, signed out or still loading its scripts. She was told each time.
- A draft that was older than the pattern, in two tabs, or of a deleted pattern. Fast taps on the chart, and an input method.
- Upgrading data, an open editor and its draft from before pairs, and going back. A second server on the same data. A journal cut short loses its last change, and the log says so.
- 68,976 approved sentences with 20 learners' pages open. A decision showed within 0.2 s, and the server's memory peaked at 930 MB.
- Markup in a sentence, odd addresses, printing from dark mode, and a restart during a round of practice.

### Bugs, worst first
1. **If the elder leaves a pattern and presses Back, her approval takes in a word that was added meanwhile.**
   - Input: "dog", "cat" and "horse" by "I see" and "You see", all waiting. On a phone she reads the sample down to "Approve all for the public", and taps Rejected to check something. The author adds "I want". She presses Back, "Approve all for the public" and "Yes, approve".
   - Right: she's told of the new word before she can approve, as she is if she stays on the page. SPEC.md says that her approval never extends to words added after she looked.
   - Seen: Back returns her to those buttons with no notice, and the new word is above the top of the screen. Only the count differs, 9 for 6. Visitors then get three sentences with a word that was never in her sight.
   - If "dog" is replaced by "bear" instead, even the count is the same. A desktop does this too. A reload also drops a notice that she hasn't answered, and gives her buttons back.
2. **On a phone, a coordinator can't tell a stranger from a classmate in "Waiting to be let in".**
   - Input: two people join as "Mary Walkingstick", from mary.walkingstick@example.com and mary.walkingstick@example.net. Open People at 390 px.
   - Right: each whole address is shown. The card says to let in only people you know, and the address is all that a stranger can't choose.
   - Seen: both rows read "Mary Walkingstick, mary.walkingstick@exa…", beside a button that gives class material in one tap. Only the separate table below has whole addresses.
3. **Cancelling a rejection throws away the elder's ticks.**
   - Input: under "All sentences" she ticks three, presses Reject, and then Cancel.
   - Right: they stay ticked, as they do when she cancels Public.
   - Seen: none is ticked, and she has to find them all again.

### For the owner to decide
The first follows from NOTES.md's rule for what's the same text. I tried each, and each could hurt someone.
- **Correcting one letter of a pattern brings back what she rejected, and opens what she kept for class.** In a pattern of 4 by 3, she rejected "I want the dog.", kept "You see the bear." for class, and opened the rest. The author then added one syllable to the pattern's syllabary line. Neither sentence was in her new sample, her question mentioned neither, and "Approve all for the public" gave visitors both.
- **On a slow connection, "Public" corrected at once to "Class only" stays public.** The second press is refused with "This has changed since you saw it", though the only change was her own.
- **Cancel in the editor erases everything typed, with no question,** and its draft too. It's next to "Send to the elder", and Back doesn't recover it.
- **Inviting someone again makes them a learner, unless the role is chosen again.** That form is the only way to resend a link, and it demoted an invited elder without a word.
- **A disabled coordinator's invitations still work,** even one to be a coordinator. Whoever disables them has to withdraw those too.
- **Browse doesn't find phonetics typed without their tone or length marks,** unless those are accents. "wesa" finds "wěsa", but "ama" misses "a:ma", and "soquili" misses "so²qui³li".

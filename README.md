# Sentences an Elder Approved

Cherokee practice sentences, made from patterns that a fluent elder approves.

- **Apprentices** type a sentence with a blank or two and short lists of words, in syllabary, phonetics and English, and tick which words go together. A chart stands in for a Cherokee keyboard.
- **The elder** reads a small sample that uses every word, and first one of what's waiting if the pattern is partly approved. She approves single sentences or the whole pattern, for class or the public, rejects them, or hands the pattern back with a note. What she has rejected or kept for class by itself stays so through renames and corrections.
- **Learners and visitors** browse, search and print what's approved for them, and practice with flash cards.
- **A coordinator** lets people into the class and gives roles. Coordinators can't approve, but they choose who is an elder, and can demote or disable each other.
- **An elder or a coordinator** can rename a topic in all of its patterns at once. Its approved sentences then wait for an elder again.

A corrected sentence is recognized by being the same words of the same pattern. The limit is that a new pattern, or a word that's removed and typed again differently, isn't recognized. Then only a sentence that still has the same Cherokee is kept out, or in class.

NOTES.md has the rules and the limits, and REVIEWS.md has what reviews have found.

## Starting it

    ADMIN_EMAIL=you@example.com ADMIN_PASSWORD=a-long-password stet run --watch

That needs Node 22.15 or later. Open http://127.0.0.1:8081, sign in, and invite an elder and an apprentice from People. Their links are printed in place of being mailed. The server also starts with no settings, but then has no coordinator.

It comes with no sentences, since those should come from a speaker. The Cherokee in the tests hasn't been checked by one. Syllabary is drawn in the device's own Cherokee font, so a device that has none needs one, such as Noto Sans Cherokee.

## What's proved, and what's tested
`stet prove --thorough` checks the proofs, and `stet test --thorough --scripts` runs the tests.

The numbers are those of NOTES.md's rules. A *sentence* is a topic and three lines, exactly as written. Its *text* is just its syllabary letters, so several sentences can share one.

1. **Only an elder decides.** Nobody else can approve, reject, take a rejection back, keep a text for class, or let a text or a kept sentence out. Nobody else can change her note on a pattern, short of deleting the pattern. Others can still end her approvals, but only by editing or deleting the pattern, or by renaming its topic.
2. **Learners and visitors see only what's approved.** Each sentence in Browse and Practice is exactly one that an elder approved. With no topic or search chosen, Browse finds all that are approved for that person.
   - Only tested: what a topic or a search picks out, the order, the pages, and which cards are marked "Class only".
3. **A rejection stays out.** An elder's rejection is always accepted. While it stands, no sentence with that text is approved or shown to learners or visitors, from any pattern. No approval, undo, hand-back, rename or change to a pattern removes it. Taking back removes just the rejections that she chose, and approves nothing.
   - Only tested: that a new release still recognizes the texts that an earlier one saved.
4. **An approval doesn't reach later words or pairs.** She approves only sentences that her page sent, and that the pattern still makes. Approving a whole pattern is accepted just when its wording, ticks, note and decisions are still as her page sent them. An edit or a deletion approves nothing, and ends just the approvals of sentences that the pattern no longer makes.
5. **Class material doesn't reach visitors.** Visitors and newcomers get only sentences that were approved for the public, and whose text isn't kept for class. Nothing else that's saved changes what Browse or Practice sends them, even a count, a topic or the order. Marking a sentence or a pattern for class keeps its text in class until an elder approves that text for the public. A sentence only goes public when she approves it, alone or with its pattern. Approving a whole pattern only opens a "Class only" sentence if that pattern's own approval for class was all that still kept it there.
   - Only tested: her warnings, and that a whole pattern opens all that it should. How long a reply takes isn't hidden (see NOTES.md).
6. **The sample uses every word, and only pairs that go together.** A pattern can't be saved while a word has no pair. Each word that she could still approve is shown in a sentence that isn't rejected, and the sample grows by at most two for each of its sentences that's rejected. With every pair ticked, it starts by going down both lists side by side. The sample of what's waiting starts with only waiting sentences, and uses all of their words. It drops none as she decides, and only adds waiting ones, when a word would otherwise go unshown.
   - Only tested: that a sample is as short as it can be, when she gets which sample, and the editor's preview.
7. **The app never spells anything.** A sentence is the pattern's line with its words in the blanks, and has no letter that isn't in one of those. Saving only trims the spaces at the ends of a field.
   - Only tested: that each line has each blank once, and that no other square bracket is accepted. The proof of where the words go relies on that. Refusing invisible characters is only tested too.
8. **Apprentices keep to their own patterns.** An apprentice can't edit or delete anyone else's, and a pattern's author never changes.
9. **An unticked pair never reaches a learner or a visitor through that pattern.** A pattern makes a sentence for each ticked pair, and no other. The ticks are saved as the editor sent them. Only a sentence that the pattern makes can be approved, or stay approved.
   - Only tested: which ticks the editor sends, including for a new word, or when two people edit at once (REVIEWS.md, bug 3).
10. **A rename moves the whole topic, or nothing.** Only an elder or a coordinator can rename. It's refused if the patterns that would move, or whether two topics become one, aren't as their page sent. Otherwise every pattern takes the new name, unless the name won't do, the count of approved sentences has changed, or a pattern is one that the editor wouldn't save.
    - Only tested: that count, and the rules for a name.
11. **A rename changes no word, and no other topic.** A pattern that moves changes only in its topic and in when it was last changed, and loses its approvals. Every other pattern and approval stays as it was, and so do all notes and rejections. Each text and sentence that's kept for class stays so.
    - Only tested: that an open editor doesn't bring the old name back.
12. **Coming back to a pattern doesn't skip a word.** This one is only tested, by comparing Back, Forward and a reload with a tab that stayed.
13. **A sentence that she kept for class stays there.** Marking it "Class only" keeps it. Only an elder's "Public" on those same three lines, singly or by ticking, ends that. Approving a whole pattern never opens a sentence that's kept, or that was kept under an earlier spelling. An edit remembers each sentence that it changes or takes out, until she approves what that has become by itself, or the pattern is deleted.
    - Only tested: which words count as the same after an edit, her marks and counts on the screen, and working out what was kept in older data.
14. **The correction of a rejected sentence waits.** While a text that a sentence once had stands rejected, approving its whole pattern gives it to no learner or visitor who didn't have it. That ends when she approves it by itself.
    - Only tested: the same as for 13.

It's also proved that handing a pattern back approves and rejects nothing, and changes nothing about what's kept for class.

These limits apply to all of the proofs:
- **The screens are only tested,** apart from which sentences are in the samples. That includes the chart, that the page sends what she was shown, and that it makes her read an edited pattern again.
- **Who someone is, and their role, is only tested.** So is that learners and visitors get nothing from the server's other calls. Who may set a person's name is checked on every save.
- **They trust Stet's store,** and say nothing of a call that crashes or runs out of memory. That a refusal or a crash saves nothing is tested.
- **They're about what this release saves.** At a start, older data is only checked for an approval that has a rejected text, or is filed under the wrong sentence (`State.invariants`).
- **They know a sentence by its SHA-256 hash,** so two with the same hash would count as one.

The tests play races, lost replies and crashes. src/history.tests also plays generated histories, with two elders, apprentices, a coordinator and a learner, who edit, tick, rename, delete and decide from screens that may be behind. After each step it compares the app with the plain answer in src/record.tests. src/lasting.tests plays others against rules 13 and 14 alone, and knows a sentence only by its two words.

These were measured:
- Each search reads every approval, which took about 0.1 s with 43,200 short sentences, however many words it had (test/large.py, given 300).
- Renaming a topic that had 70,000 approved sentences took about 2 s, and other saves wait for it.
- After 100 corrections of every sentence of the largest pattern, opening, editing or approving it took under 30 ms.
- The first start on older data, with 69,120 sentences kept for class, took about a second.
- Browsing and practicing copy all that a person may see, and fail once that passes a request's 256 MB. They worked with 72,000 sentences of ordinary length and failed with 130,000. With the longest that are allowed, they worked with 21,600 and failed with 43,200.

## Finding your way
- share/ has what both sides use: the wording of a pattern with its pairs, spelling it out, and the sample.
- src/ is the server. Start at state.stet, for the data and its rules, and access.stet, for who sees what. keeps.stet and lineage.stet make her decisions on single sentences last.
- src/effects.stet, src/privacy.stet and share/verbatim.stet are only for the proofs.
- site/src/ is the page, with a file for each screen.

The page uses Stet's data table, pagination, dialogs, menus, tabs, toasts and combobox. Sentences to browse and the sample are cards and not a data table, since each is three lines to read in large type. The grid of pairs isn't one either: it has nothing to sort, search or page, its columns are words and not a record's fields, and its headings are boxes that have to stay in reach on a phone. Its arrow keys are widgets/list_keys. Renaming picks its topic from a plain select and not the combobox, since it has to be one that's in use, and its list of patterns has nothing to sort or search. Flash cards need no widgets/shortcuts, since Enter presses the button that has the focus.

## Putting it online
Stet's pages are experimental.

For a hosting service, run `stet release --verify --target x86_64-linux-gnu` and then `stet deploy docker`, which adds a Dockerfile and out/backup. Ship everything in out/, and give it these settings. `stet doc DEPLOY BACKUPS` has the rest.
- HOST=0.0.0.0 serves other machines, and PORT is 8080 by default. HOSTS lists the names that people call it by, separated by commas, such as notes.example.com or a router's nas.lan or nas.fritz.box. The server refuses any other, apart from an address or a local name such as localhost.
- STET_BEHIND_PROXY=https says that a proxy in front of it handles TLS. With no proxy, as on a local network, set it to `none`. Passwords and cookies then travel unencrypted.
- DATA is the folder that it saves in, which has to be on a disk that lasts. After the first start, set DATA_THERE=1, so that it won't start empty if that disk is missing. Back it up with `out/backup --from FOLDER --to NEW_FOLDER`, and never with cp. Once this release has started on it, an earlier one won't, so take a backup before upgrading.
- ADMIN_EMAIL and ADMIN_PASSWORD add a coordinator. Use an address that's yours, since its mail can reset the password. If no coordinator can sign in, a new address adds another.
- SMTP is the mail relay's HOST:PORT, and SMTP_LOGIN is user:password@HOST if it needs a login. MAIL_FROM is the sender's address, and SITE_URL is where a mail's links lead.

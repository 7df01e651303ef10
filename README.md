# Sentences an Elder Approved

Cherokee practice sentences, made from patterns that a fluent elder approves.

- **Apprentices** type a sentence with a blank or two and short lists of words, in syllabary, phonetics and English, and tick which words go together. A chart stands in for a Cherokee keyboard.
- **The elder** reads a small sample that uses every word, and first one of what's waiting if the pattern is partly approved. She approves single sentences or the whole pattern, for class or the public, rejects them, or hands the pattern back with a note.
- **Learners and visitors** browse, search and print what's approved for them, and practice with flash cards.
- **A coordinator** lets people into the class and gives roles. Coordinators can't approve, but they choose who is an elder, and can demote or disable each other.
- **An elder or a coordinator** can rename a topic in all of its patterns at once. Its approved sentences then wait for an elder again.

NOTES.md has the rules and the limits.

## Starting it

    ADMIN_EMAIL=you@example.com ADMIN_PASSWORD=a-long-password stet run --watch

That needs Node 22.15 or later. Open http://127.0.0.1:8081, sign in, and invite an elder and an apprentice from People. Their links are printed in place of being mailed. The server also starts with no settings, but then has no coordinator.

It comes with no sentences, since those should come from a speaker. The Cherokee in the tests hasn't been checked by one. Syllabary is drawn in the device's own Cherokee font, so a device that has none needs one, such as Noto Sans Cherokee.

## What's proved, and what's tested
`stet prove --thorough` checks the proofs, and `stet test --thorough --scripts` runs the tests.

| Rule of NOTES.md | Proved | Where the proof stops |
|-|-|-|
| 1. Only an elder decides | No mutation adds or changes an approval, makes or takes back a rejection, or keeps a text for class or lets it out, for anyone else. Nor can anyone else end an approval while its pattern still makes the sentence | Signing in and giving roles are tested |
| 2. Learners and visitors see only what's approved | Each card from `browse` and `deck` is the copy saved in an approval. Both draw on every approval that's for that person, and a browse with no topic or search finds them all | What a topic or a search picks out, the order, and which cards are on which page are tested. So is that the other queries refuse these people |
| 3. A rejection stays out | An elder's rejection is always accepted. A text never has both a rejection and an approval, in any pattern, and no card has a rejected text. Sentences with the same syllabary letters are the same text. Approving, withdrawing, and adding, editing or deleting a pattern leave every rejection alone. Taking back removes just those that she saw, and approves nothing | That the ids of saved texts never change is tested |
| 4. An approval doesn't reach later words or pairs | An elder's approval of a whole pattern is accepted just when her page sent its current revision, wording, ticks, note, standings and holds. Approving single sentences needs each to be current. Either approves only sentences that were sent, and none that was marked rejected. An edit or a deletion ends just the approvals of sentences that are no longer made, and adds none. No mutation adds an approval of a sentence that its pattern doesn't make, or leaves one behind | That the page sends what she was shown, makes her read an edited pattern again, and names the new pairs, is tested |
| 5. Class material doesn't reach visitors | A visitor's or a newcomer's cards were each approved for the public, and their text isn't kept for class. Their whole reply from `browse` or `deck`, with its counts, topics and order, is the same whatever else is saved, and is never a refusal. Approving for class keeps the text in class, and no mutation ends that unless it approves that text for the public. An approval opens only sentences that she sent, and never another with the same text. Approving a whole pattern ends only that pattern's own holds, and opens a class sentence only if nothing else kept it there | That no other route gives anything away is tested. So are her warnings, and the rest of which sentences a whole pattern opens. A reply's time isn't hidden (see NOTES.md) |
| 6. The sample uses every word, and only pairs that go together | A pattern in which a word has no pair can't be saved. The lines that the elder reads are all ticked pairs and use every word, and each word that she could still approve is in one that isn't rejected. With every pair ticked, the sample starts by going down both lists side by side. At most two lines are added for each of its own that's rejected. The sample of waiting sentences starts with only those, and uses all of their words. Making up for a rejection in it adds only waiting ones and removes none, and adds nothing while their words are all shown | That a sample is the fewest is tested, against a search for every way to tick 3 words by 4, and against a lower bound for random ticks of 12 by 12. So are drawing the samples, when she gets which, and the editor's preview, which shares the ordinary sample's code but finds the rejected texts by itself |
| 7. The app never spells anything | Saving a pattern only trims the ends of its text. Each line of a sentence has no letter that isn't in that line of its frame or its words. A line that's plain text around its blanks becomes just that text, with the words in the blanks | That only such lines are accepted, and no word with a square bracket, is tested. So is what the chart types |
| 8. Apprentices keep to their own patterns | No mutation lets one edit or delete another's, or changes a pattern's author | |
| 9. An unticked pair never reaches a learner or a visitor | A pattern makes a sentence for each ticked pair, and no other. Saving ticks and unticks nothing. Approving a whole pattern adds approvals only for pairs that were ticked in what she sent, and an edit leaves the pattern none for a pair that isn't ticked. With 2 and 4, every card is of a pair that's ticked in its own pattern | That the editor sends the ticks that it shows, and which pairs a new word starts with, is tested |
| 10. A rename moves the whole topic, or nothing | Only an elder or a coordinator can rename. One that's accepted was sent with just the patterns that are in the topic, and with the truth about whether two topics become one. It gives each the new name, and leaves none under the old. It's only refused if the name won't do, what was sent isn't how things stand, or a pattern is one that the editor wouldn't save | That a refusal or a crash saves nothing rests on the store, and is tested. So are the count of approved sentences, the rules for a name, and what the page shows |
| 11. A rename changes no word, and no other topic | A pattern that moves changes only in its topic and in when it was last changed. It keeps no approval of a sentence that it doesn't make under the new name. No other pattern or approval changes, and no note, rejection or hold | That an open editor doesn't bring the old name back is tested |

- The proofs are about calls that return, and take the store's word for how its tables work. They know a sentence by its SHA-256 hash, so two with the same hash would count as one.
- `State.rules` also runs on every save. Its proofs are about this release's changes, and not about rows that another release saved. A start only checks the three `State.invariants` on those: that each approval is filed under its own text, and the two that keep a rejected text unapproved.
- It's also proved that only an elder changes the note on a pattern that's still there, and that handing back changes no approval, rejection or hold. Who may set a name is only checked on every save.
- Nothing about the screens is proved, apart from which lines are in the samples. Tests read back their lists and figures, and play races, lost replies and crashes.
- src/history.tests plays generated histories, with two elders, apprentices, a coordinator and a learner, who edit, tick, rename, delete and decide from screens that may be behind. After each step it compares the app with the plain answer in src/record.tests.
- Each search reads every approval, which took about 0.1 s with 43,200 short sentences, however many words it had (test/large.py, given 300).
- Renaming a topic that had 70,000 approved sentences took about 2 s, and other saves wait for it.
- Browsing and practicing copy all that a person may see, and fail once that passes a request's 256 MB. They worked with 72,000 sentences of ordinary length and failed with 130,000. With the longest that are allowed, they worked with 21,600 and failed with 43,200.

## Finding your way
- share/ has what both sides use: the wording of a pattern with its pairs, spelling it out, and the sample.
- src/ is the server. Start at state.stet, for the data and its rules, and access.stet, for who sees what.
- src/effects.stet, src/privacy.stet and share/verbatim.stet are only for the proofs.
- site/src/ is the page, with a file for each screen.

The page uses Stet's data table, pagination, dialogs, menus, tabs, toasts and combobox. Sentences to browse and the sample are cards and not a data table, since each is three lines to read in large type. The grid of pairs isn't one either: it has nothing to sort, search or page, its columns are words and not a record's fields, and its headings are boxes that have to stay in reach on a phone. Its arrow keys are widgets/list_keys. Renaming picks its topic from a plain select and not the combobox, since it has to be one that's in use, and its list of patterns has nothing to sort or search. Flash cards need no widgets/shortcuts, since Enter presses the button that has the focus.

## Putting it online
Stet's pages are experimental.

For a hosting service, run `stet release --verify --target x86_64-linux-gnu` and then `stet deploy docker`, which adds a Dockerfile and out/backup. Ship everything in out/, and give it these settings. `stet doc DEPLOY BACKUPS` has the rest.
- HOST=0.0.0.0 serves other machines, and PORT is 8080 by default. HOSTS lists the names that people call it by, separated by commas, such as notes.example.com or a router's nas.lan or nas.fritz.box. The server refuses any other, apart from an address or a local name such as localhost.
- STET_BEHIND_PROXY=https says that a proxy in front of it handles TLS. With no proxy, as on a local network, set it to `none`. Passwords and cookies then travel unencrypted.
- DATA is the folder that it saves in, which has to be on a disk that lasts. After the first start, set DATA_THERE=1, so that it won't start empty if that disk is missing. Back it up with `out/backup --from FOLDER --to NEW_FOLDER`, and never with cp. Once a pair has been unticked, a release from before pairs won't start on that data, so take a backup before upgrading.
- ADMIN_EMAIL and ADMIN_PASSWORD add a coordinator. Use an address that's yours, since its mail can reset the password. If no coordinator can sign in, a new address adds another.
- SMTP is the mail relay's HOST:PORT, and SMTP_LOGIN is user:password@HOST if it needs a login. MAIL_FROM is the sender's address, and SITE_URL is where a mail's links lead.

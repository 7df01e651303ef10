# Sentences an Elder Approved

This web app gives people who are learning Cherokee plenty of practice sentences, without asking their teacher to read every line.

An **apprentice** types a *pattern*, which is a sentence with a blank or two and short lists of words to fill them. The app makes the sentences, and picks a small sample that uses every word. A fluent **elder** reads that, and approves single sentences or the whole pattern, for the class or for the public. She can also reject a sentence, which then stays out of every pattern, or hand the pattern back with a note. **Learners** and **visitors** browse, search and print what's approved for them, and practice it with flash cards. A **coordinator** lets people into the class and gives them their roles. Coordinators can't approve, but they choose who is an elder, and can demote or disable each other.

What she has rejected or kept for class stays so when it's corrected, because the same words of the same pattern count as the same sentence. The limit is that a new pattern, or a word that's removed and typed again differently, isn't recognized. Then only a sentence that still has the same Cherokee is kept out, or in class.

SPEC.md is the owner's brief, and NOTES.md has the rules and the limits.

## Trying it
The app comes with no sentences, since those should come from a speaker. No speaker has checked the Cherokee in this example or in the tests. You need Stet, Node 22.15 or later, and a Cherokee font on your device, such as Noto Sans Cherokee.

1. Start the server from the project's folder. It saves in data/, and makes you the coordinator.

       ADMIN_EMAIL=you@example.com ADMIN_PASSWORD=a-long-password stet run

2. Open http://127.0.0.1:8080, press "Class sign-in", and sign in with that address and password.
3. Go to People, and invite two people: Ann, at ann@example.com, as an apprentice, and Edna, at edna@example.com, as an elder. No mail is sent. The server prints a link for each of them instead.
4. Open Ann's link, type `a-long-password`, and press "Set password". Press "Sign in with it", and sign in as ann@example.com.
5. Press "New pattern", type `Animals` as the topic, and fill in these lines. "Add a word for [1]" gives you another row. You can paste the syllabary, or use the chart beside each field.

   | | Syllabary | Phonetics | English |
   |-|-|-|-|
   | The sentence | `[1] ᏥᎪᏩᏘᎭ.` | `[1] tsigowatiha.` | `I see a [1].` |
   | First word | `ᎩᏟ` | `gitli` | `dog` |
   | Second word | `ᏪᏌ` | `wesa` | `cat` |
   | Third word | `ᏐᏈᎵ` | `soquili` | `horse` |

6. Press "Send to the elder". Then open Edna's link, set her password in the same way, and sign in as edna@example.com.
7. Open the pattern that's waiting. Press "Class only" beside "I see a cat." Press "Reject" beside "I see a horse.", and then "Yes, reject". Last, press "Approve all for the public", and then "Yes, approve".
8. Press "Sign out". You're now a visitor, and Browse shows one sentence:

       ᎩᏟ ᏥᎪᏩᏘᎭ.
       gitli tsigowatiha.
       I see a dog.

Anyone in the class, such as Ann, also finds "I see a cat." there, labeled "Class only". Nobody finds the horse.

## What's proved, and what's only tested
`stet prove --thorough` checks the proofs, and `stet test --thorough --scripts` runs the tests. The numbers below are those of NOTES.md's rules. A sentence's *text* is just its syllabary letters, so several sentences can share one.

These are proved:
- Only an elder can approve, reject, take a rejection back or let anything out of class. Others can end an approval only by editing, renaming or deleting its pattern (1).
- Browse and Practice give only sentences that an elder approved, exactly as she approved them. With no topic or search, Browse finds all that are approved for that person (2).
- An elder's rejection is always accepted. Until an elder takes it back, no pattern's sentence with that text is approved or shown to learners or visitors (3).
- She approves only sentences that her page sent and that the pattern still makes, so never a later word or an unticked pair. An edit ends just the approvals of sentences that the pattern no longer makes (4, 9).
- What's only for the class changes nothing that Browse or Practice sends a visitor, not even a count, a topic or the order. A sentence only goes public when she approves it, alone or with its pattern (5).
- The sample uses every word and only ticked pairs, and still shows each word that she could approve once some of its sentences are rejected. The sample of what's waiting uses every waiting word (6).
- A sentence has no letter that isn't in its pattern's line or words, and saving only trims spaces (7).
- An apprentice can't change or delete someone else's pattern (8).
- A rename moves all of a topic's patterns or none, changes no word, and leaves other topics alone (10, 11).
- Approving a whole pattern never opens a sentence that she kept for class by itself, and never gives the correction of a rejected one to anyone who didn't have it (13, 14).
- Handing a pattern back changes nothing but its note.

The rest is only tested:
- No screen is proved, apart from which sentences are in the samples. Tests check her warnings, the ticks that the editor sends, and that the page sends what she was shown. They check that she has to read an edited pattern again, however she comes back to it (12).
- Tests check who someone is and what their role is, and that learners and visitors get nothing from the server's other calls. Who may set a person's name is checked on every save.
- Tests check which words count as the same after an edit, which rules 13 and 14 rely on. They check that approving a whole pattern opens all that it should.
- Tests check what the editor refuses, such as an invisible character or a line that doesn't have each blank once.
- Tests check searching, sorting and paging, that a sample is as short as it can be, and the count that's given before a rename.
- Tests check that an earlier release's texts and kept sentences are still recognized. A start only checks older data for an approval that has a rejected text, or is filed under the wrong sentence.
- Tests play races, lost replies and crashes, and check that a refused call saves nothing. They also play generated histories of edits and decisions, and compare each step with a plain model.

The proofs trust Stet's store, and say nothing of a call that crashes or runs out of memory. They know a sentence by its SHA-256 hash, so two with the same hash would count as one.

With 43,200 short sentences, a search took about 0.1 s. Renaming a topic that had 70,000 took about 2 s, during which other saves wait. Browsing and practicing fail once what a person may see passes 256 MB. They worked with 72,000 ordinary sentences and failed with 130,000, and with the longest they worked with 21,600 and failed with 43,200.

## Known faults
In the editor:
- If one person respells a word while another removes it, "Keep mine" ticks a pair of that word that nobody had ticked.
- Cancel erases everything that was typed, and its draft, without asking.
- On a phone, the question about two people's clashing edits isn't scrolled to.

For an elder:
- If two words have the same English, the notice of an edit doesn't say which was respelled.
- Approving a pattern for class takes another pattern's public sentences from visitors if they have the same text, and her question doesn't say so.
- If every sentence is a correction of a rejected one, "Approve all" asks "Approve 0 sentences…?"
- Cancelling a rejection under "All sentences" clears her ticks.
- On a slow connection, "Class only" is refused if she presses it straight after "Public", so the sentence stays public.

In finding and practicing:
- An approval can replace the cards of a round that someone is practicing.
- Browse doesn't find phonetics that are typed without their tone or length marks, unless those are accents. So "ama" misses "a:ma".
- Patterns doesn't find a card by its whole sentence with the full stop, or by lower-case syllabary.
- A long topic with no spaces makes Browse wider than a phone.

For a coordinator:
- Inviting someone again makes them a learner, unless their role is chosen again.
- A disabled coordinator's invitations still work until they're withdrawn, even one to be a coordinator.
- At 800 px, the header is wider than the window.

## Finding your way
- src/ is the server. Start at state.stet, which has the data and its rules, and says how an approval, a hold, a keep and a correction differ. Then read access.stet, for who sees what, and approvals.stet.
- site/src/ is the page, with a file for each screen. `stet run --watch` serves it at http://127.0.0.1:8081, and swaps in your changes.
- share/ has what both sides use: the wording of a pattern with its pairs, spelling it out, and the sample.
- src/effects.stet, src/approval_proofs.stet, src/privacy.stet and share/verbatim.stet are only for the proofs.
- src/history.tests compares the app with the model in src/record.tests, and src/lasting.tests has a model of its own for rules 13 and 14.

The page uses Stet's data table, pagination, dialogs, menus, tabs, toasts and combobox. Sentences to browse and the sample are cards and not a data table, since each is three lines to read in large type. The grid of pairs isn't one either: it has nothing to sort, search or page, its columns are words and not a record's fields, and its headings are boxes that have to stay in reach on a phone. Its arrow keys are widgets/list_keys. Renaming picks its topic from a plain select and not the combobox, since it has to be one that's in use, and its list of patterns has nothing to sort or search. Flash cards need no widgets/shortcuts, since Enter presses the button that has the focus.

## Putting it online
Stet's pages are experimental.

For a hosting service, run `stet release --verify --target x86_64-linux-gnu` and then `stet deploy docker`, which adds a Dockerfile and out/backup. Ship everything in out/, and give it these settings. `stet doc DEPLOY BACKUPS` has the rest.
- HOST=0.0.0.0 serves other machines, and PORT is 8080 by default. HOSTS lists the names that people call it by, separated by commas, such as notes.example.com or a router's nas.lan or nas.fritz.box. The server refuses any other, apart from an address or a local name such as localhost.
- STET_BEHIND_PROXY=https says that a proxy in front of it handles TLS. With no proxy, as on a local network, set it to `none`. Passwords and cookies then travel unencrypted.
- DATA is the folder that it saves in, which has to be on a disk that lasts. After the first start, set DATA_THERE=1, so that it won't start empty if that disk is missing. Back it up with `out/backup --from FOLDER --to NEW_FOLDER`, and never with cp. Once this release has started on it, an earlier one won't, so take a backup before upgrading.
- ADMIN_EMAIL and ADMIN_PASSWORD add a coordinator. Use an address that's yours, since its mail can reset the password. If no coordinator can sign in, a new address adds another.
- SMTP is the mail relay's HOST:PORT, and SMTP_LOGIN is user:password@HOST if it needs a login. MAIL_FROM is the sender's address, and SITE_URL is where a mail's links lead.

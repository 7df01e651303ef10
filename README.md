# Sentences an Elder Approved

Cherokee practice sentences, made from patterns that a fluent elder approves.

- **Apprentices** type a sentence with a blank or two and short lists of words, in syllabary, phonetics and English. A chart stands in for a Cherokee keyboard.
- **The elder** reads a small sample that uses every word. She approves single sentences or the whole pattern, for class or the public, rejects them, or hands the pattern back with a note.
- **Learners and visitors** browse, search and print what's approved for them, and practice with flash cards.
- **A coordinator** lets people into the class and gives roles. Coordinators can't approve, but they choose who is an elder, and can demote or disable each other.

NOTES.md has the rules, and the questions that the brief left open.

## Starting it

    ADMIN_EMAIL=you@example.com ADMIN_PASSWORD=a-long-password stet run --watch

That needs Node 22.15 or later. Open http://127.0.0.1:8081, sign in, and invite an elder and an apprentice from People. Their links are printed in place of being mailed. The server also starts with no settings, but then has no coordinator.

It comes with no sentences, since those should come from a speaker. The Cherokee in the tests hasn't been checked by one. Syllabary is drawn in the device's own Cherokee font, so a device that has none needs one, such as Noto Sans Cherokee.

## What's proved, and what's tested
`stet prove --thorough` checks the proofs, and `stet test --thorough --scripts` runs the tests.

| Rule | Proved | Not proved |
|-|-|-|
| Only an elder decides | No mutation adds or changes an approval, or makes or takes back a rejection, for anyone else | Signing in and giving roles are tested |
| A rejection stays out | A text never has both a rejection and an approval, in any pattern | Which spellings count as the same text is tested. That an approval is filed under its own text is checked on every save |
| An approval doesn't reach later words | The sentences picked for learners and visitors are each the copy saved in an approval | That an approval is for a sentence its pattern makes, and ends when that changes, is checked on every save. Refusing an approval from a screen that's behind is tested |
| Class material doesn't reach visitors | A visitor's or a newcomer's sentences were each approved for the public, and their text isn't kept for class | That a class approval keeps its text for class is checked on every save. When that ends is tested, and so is that searches, counts and cards give nothing away |
| The sample uses every word | The positions that it picks cover both lists, and no fewer could | Spelling those out and drawing them are tested |
| Apprentices keep to their own patterns | No mutation lets one edit or delete another's | |

Nothing about the screens is proved. Tests read back their lists and figures, and play races, lost replies and crashes. src/history.tests compares generated histories with a plain answer. Each search reads every approval, which took under 0.1 s with 43,200 sentences (test/large.py, given 300).

## Finding your way
- share/ has what both sides use: the wording of a pattern, spelling it out, and the sample.
- src/ is the server. Start at state.stet, for the data and its rules, and access.stet, for who sees what.
- site/src/ is the page, with a file for each screen.

The page uses Stet's data table, pagination, dialogs, menus, tabs, toasts and combobox. Sentences to browse and the sample are cards and not a data table, since each is three lines to read in large type. Flash cards need no widgets/shortcuts, since Enter presses the button that has the focus.

## Putting it online
Stet's pages are experimental.

For a hosting service, run `stet release --verify --target x86_64-linux-gnu` and then `stet deploy docker`, which adds a Dockerfile and out/backup. Ship everything in out/, and give it these settings. `stet doc DEPLOY BACKUPS` has the rest.
- HOST=0.0.0.0 serves other machines, and PORT is 8080 by default. HOSTS lists the names that people call it by, separated by commas, such as notes.example.com or a router's nas.lan or nas.fritz.box. The server refuses any other, apart from an address or a local name such as localhost.
- STET_BEHIND_PROXY=https says that a proxy in front of it handles TLS. With no proxy, as on a local network, set it to `none`. Passwords and cookies then travel unencrypted.
- DATA is the folder that it saves in, which has to be on a disk that lasts. After the first start, set DATA_THERE=1, so that it won't start empty if that disk is missing. Back it up with `out/backup --from FOLDER --to NEW_FOLDER`, and never with cp.
- ADMIN_EMAIL and ADMIN_PASSWORD add a coordinator. Use an address that's yours, since its mail can reset the password. If no coordinator can sign in, a new address adds another.
- SMTP is the mail relay's HOST:PORT, and SMTP_LOGIN is user:password@HOST if it needs a login. MAIL_FROM is the sender's address, and SITE_URL is where a mail's links lead.

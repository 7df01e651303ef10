@import "stet/look";

@palette { color: #1d5566; gray: warm }

:root {
  --above-nav: 1rem;
  --font-size: 16px;
  --font-heading: "Iowan Old Style", "Palatino Linotype", Palatino, Georgia, serif;
  --font-syllabary: "Noto Sans Cherokee", "Plantagenet Cherokee", Gadugi, Galvji, serif;
}

:lang(chr):not(:lang(chr-Latn)) { font-family: var(--font-syllabary) }

/* On a phone, the look moves the nav to the bottom. */
@media (width < 48rem) { :root { --above-nav: 4.5rem } }

/* The header */
.brand { font-family: var(--font-heading); font-size: 1.15rem }
.brand .mark { padding: 0.1em 0.45em; border-radius: var(--radius); background: var(--primary); color: var(--primary-foreground) }
.account { display: flex; align-items: center; gap: 0.5rem; color: inherit; text-decoration: none }

/* The look shortens a list's lines, which could hide what tells two people apart. */
.list :is(div, small) { white-space: normal; overflow-wrap: anywhere }
.newcomer { flex-wrap: wrap }
.newcomer > div { flex-basis: 16rem }

/* Signing in */
.sign-in { width: 100%; max-width: 24rem; margin-inline: auto }
.small-form { max-width: 28rem }
.signed-out { visibility: hidden }
.sign-in-again { width: 26rem; border: 0; background: none; box-shadow: none }
.sign-in-again[open] { display: grid; gap: 1rem }
.sign-in-again > .row { order: -1 }
.sign-in-again::backdrop { background: var(--background) }
fieldset[name=code] { display: contents }

/* Cherokee, on three lines */
.spelled { display: grid; gap: 0.2em; align-content: start; min-width: 0; overflow-wrap: anywhere }
.spelled p { margin: 0 }
.syllabary { font-size: 1.7em; line-height: 1.35 }
.phonetics { font-family: var(--font-heading); font-size: 1.1em; font-style: italic; color: var(--primary-text) }
.english { color: var(--muted-foreground) }
.blank { padding-inline: 0.25em; border-radius: 0.25em 0.25em 0 0; border-bottom: 2px solid var(--blank); background: color-mix(in oklab, var(--blank) 14%, var(--card)); box-decoration-break: clone }
.blank-first, .words-first { --blank: #c8742f }
.blank-second, .words-second { --blank: #9466c2 }

/* Each standing's color */
.is-waiting { --standing: var(--muted-foreground); --standing-mark: light-dark(#d3cec4, #57534c) }
.is-for_class { --standing: light-dark(#2352a8, #9bbcf7); --standing-mark: #4b7fd9 }
.is-for_public { --standing: var(--success); --standing-mark: var(--success-mark) }
.is-rejected { --standing: var(--destructive); --standing-mark: var(--destructive) }
.standing { color: var(--standing); background: color-mix(in oklab, var(--standing) 12%, var(--card)); font-size: 0.85rem }

.tally { display: grid; gap: 0.4rem }
.bar { display: flex; gap: 2px; height: 0.5rem; border-radius: 1rem; overflow: hidden }
.bar span { min-width: 4px; background: var(--standing-mark) }
.legend { display: flex; flex-wrap: wrap; gap: 0 1rem; margin: 0; padding: 0; list-style: none; font-size: 0.875rem }
.legend li::before { content: ""; display: inline-block; width: 0.6em; height: 0.6em; margin-inline-end: 0.4em; border-radius: 50%; background: var(--standing-mark) }

/* Lists of patterns and of sentences */
.eyebrow { margin: 0; font: 600 0.9rem / 1.5 var(--font-sans); color: var(--muted-foreground); overflow-wrap: anywhere }
.back { display: inline-flex; align-items: center; gap: 0.4rem; margin-inline-end: auto; text-decoration: none }
.cards { display: grid; grid-template-columns: repeat(auto-fill, minmax(min(19rem, 100%), 1fr)); gap: 1rem; margin: 0; padding: 0; list-style: none }
.cards li { margin: 0 }
.pattern-card { display: grid; grid-template-rows: auto 1fr; gap: 0.75rem; height: 100%; color: inherit; text-decoration: none; overflow-wrap: anywhere }
.pattern-card:hover { border-color: var(--primary) }

/* Renaming a topic */
.renaming { width: 32rem; overflow-wrap: anywhere }
.renaming select { width: 100% }
.renaming .list { max-height: 20vh; overflow: auto }
.renaming footer { order: 1 }  /* A refusal goes above the buttons, where a phone shows it. */

/* One pattern */
.overview { display: grid; grid-template-columns: repeat(auto-fit, minmax(min(20rem, 100%), 1fr)); gap: 1.5rem 3rem; align-items: start }
.overview > :first-child > .spelled { font-size: 1.25rem }
.words { display: flex; flex-wrap: wrap; gap: 0.4rem; margin: 0.5rem 0 0; padding: 0; list-style: none; font-size: 0.8rem }
.words li { margin: 0; padding: 0.4rem 0.7rem; border-radius: var(--radius); background: color-mix(in oklab, var(--blank) 14%, var(--card)) }
.words .spelled { gap: 0; color: var(--foreground) }
.words li:has(small) { outline: 2px dashed var(--blank); outline-offset: -2px }
.words small { font-size: 0.75rem; font-weight: 600; color: inherit }
.pair-list, .together p { margin: 0.25rem 0 0; padding: 0; list-style: none; overflow-wrap: anywhere }
.pair-list li { margin: 0; padding-inline-start: 1rem; text-indent: -1rem }
.sample { display: grid; gap: 0.6rem; margin: 1rem 0; padding: 0; list-style: none }
.sample > li {
  display: flex; flex-wrap: wrap; align-items: center; gap: 0.75rem 2rem; margin: 0; padding: 1rem 1.25rem;
  border: 1px solid var(--border); border-inline-start: 5px solid var(--standing-mark); border-radius: var(--radius); background: var(--card);
}
.sample .spelled { flex: 1 1 16rem; font-size: 1.15rem }
:is(.sample, .preview) .is-rejected .syllabary { color: var(--muted-foreground); text-decoration: line-through 1px }
.verdict { display: grid; gap: 0.6rem; justify-items: end; max-width: 32rem; margin-inline-start: auto; overflow-wrap: anywhere }
.verdict p { display: flex; align-items: center; gap: 0.6rem; margin: 0 }
.caution { display: block; color: var(--standing); font-weight: 600; white-space: normal }
.choice { min-height: 2.75rem; padding-inline: 1rem; border: 1px solid var(--standing-mark); background: var(--card); color: var(--standing); font-weight: 600 }
.choice:hover { background: color-mix(in oklab, var(--standing) 12%, var(--card)) }
.choice[aria-pressed=true] { background: var(--standing); color: var(--card) }
.halves { display: grid; grid-template-columns: repeat(auto-fit, minmax(min(26rem, 100%), 1fr)); gap: 1rem }
.halves form, .invite { align-content: start; max-width: none }
.whole-pattern { border: 2px solid var(--primary) }
.whole-pattern .choice { flex: 1 1 auto }
td .spelled { padding-block: 0.4rem }
td .syllabary { font-size: 1.3em }
.ticked { position: sticky; bottom: var(--above-nav); z-index: 2; margin-top: 1rem; padding-block: 0.75rem; box-shadow: 0 4px 20px #0003 }
.elder-note p { white-space: pre-line; overflow-wrap: anywhere }
.changed { position: sticky; bottom: var(--above-nav); display: flex; flex-wrap: wrap; align-items: center; justify-content: space-between; gap: 1rem; box-shadow: 0 4px 20px #0003 }
.what-changed { max-height: 30vh; overflow: auto; overflow-wrap: anywhere }
.what-changed p { margin: 0 }
/* On a phone, what's above the first sentence can't grow until she unfolds it. */
@media (width < 48rem) {
  .overview { grid-template-columns: minmax(0, 1fr); gap: 0.5rem }
  .overview > :first-child { gap: 0.35rem }
  .overview > :first-child > .spelled { font-size: 1rem }
  .overview > * { margin: 0 }
  .folded > :first-child > .spelled p { overflow: hidden; padding-bottom: 2px; white-space: nowrap; text-overflow: ellipsis }
  .short-note:has(+ .folded) p { max-height: 5.25em; overflow: auto }
}
@media (width < 40rem) {
  .verdict { flex: 1 1 100%; justify-items: stretch; margin: 0 }
  .verdict .choice { flex: 1 1 auto; padding-inline: 0.6rem }
  .verdict .choice svg { display: none }
  .verdict .ghost { order: 1; flex-basis: 100% }
}

/* The editor */
.editor { display: grid; grid-template-columns: minmax(0, 1fr); gap: 2rem; align-items: start; max-width: none }
.editor fieldset.card > legend { float: left; padding: 0; font: 600 1.2rem var(--font-heading) }
.editor input { width: 100% }
.editor input:lang(chr) { font-size: 1.2rem }
.word-row { display: grid; grid-template-columns: 1.3fr 1fr 1fr 2.5rem; gap: 0.5rem; align-items: start }
.word-row.headings { margin-bottom: -0.5rem; font-size: 0.9rem; font-weight: 500 }
.preview ol { max-height: 52vh; margin: 0; padding: 0; overflow: auto; list-style: none; font-size: 0.9rem }
.preview li { margin: 0; padding-block: 0.6rem; border-top: 1px solid var(--border) }
.preview .alert { flex-basis: 100% }
@media (width >= 60rem) {
  .editor { grid-template-columns: minmax(0, 1fr) 22rem }
  .preview { position: sticky; top: 5rem }
  .word-row input::placeholder { color: transparent }
}
@media (width < 40rem) {
  .word-row { grid-template-columns: 1fr 1fr 2.5rem; padding-bottom: 1rem; border-bottom: 1px solid var(--border) }
  .word-row > :first-child { grid-column: 1 / -1 }
  .word-row.headings { display: none }
}

/* Which words go together. On a phone each row wraps, and every box has its word beside it. */
.pairs { min-width: 0 }
.pair-grid table { display: table; width: auto; margin: 0; border: 0; font-size: 0.9rem }
.pair-grid :is(th, td) { height: auto; padding: 0; border: 1px solid var(--border); color: var(--foreground); white-space: normal }
.pair-grid th { background: color-mix(in oklab, var(--blank) 14%, var(--card)); font-size: inherit }
.pair-grid label { display: flex; align-items: center; gap: 0.4rem; min-height: 2.75rem; padding: 0.3rem 0.5rem; cursor: pointer }
.pair-grid label > span { min-width: 0; overflow-wrap: anywhere }
.pair-grid td label { font-weight: 400 }
.pair-grid td:has(:checked) { background: var(--selected) }
.pair-grid small { display: block; font-style: italic; font-weight: 400 }
.pair-grid input { flex: none; width: 1.25rem; height: 1.25rem; margin: 0 }
@media (width >= 48rem) {
  .pair-grid { max-height: 80vh; overflow: auto; scroll-padding: 6rem 3rem 1rem 10rem; isolation: isolate }
  .pair-grid thead { position: sticky; top: 0; z-index: 2 }
  .pair-grid tr > :first-child { position: sticky; inset-inline-start: 0; z-index: 1 }
  .pair-grid thead td { background: var(--card) }
  .pair-grid thead th { vertical-align: bottom }
  .pair-grid th label { width: max-content; max-width: 9rem }
  .pair-grid thead label { flex-direction: column-reverse; margin-inline: auto; text-align: center }
  .pair-grid td label { justify-content: center }
}
@media (width < 48rem) {
  .pair-grid :is(table, thead, tbody) { display: grid; gap: 1rem }
  .pair-grid tr { display: grid; grid-template-columns: repeat(auto-fill, minmax(8.5rem, 1fr)); gap: 0.25rem }
  .pair-grid tr > :first-child { grid-column: 1 / -1 }
  .pair-grid :is(th, td) { border-radius: var(--radius) }
  .pair-grid thead td { border: 0; font-weight: 500 }
  .pair-grid label { height: 100% }
}

/* The syllabary chart */
.caption { margin: 0 0 0.35rem; font-weight: 500 }
.syllabary-field { display: grid; grid-template-columns: minmax(0, 1fr) auto; gap: 0 0.25rem }
.syllabary-field > .field-error { grid-area: 2 / 1 / auto / -1 }
.chart-panel { --popover-width: min(33rem, 100vw - 1rem) }
.chart-panel .row { --gap: 0.35rem; position: sticky; bottom: -1rem; margin-bottom: -1rem; padding-block: 0.5rem; background: var(--popover) }
.chart { display: grid; grid-template-columns: 2.4fr 1.6fr 1.6fr 1fr 1fr 1fr; gap: 1px; background: var(--border); border: 1px solid var(--border) }
.chart > div { display: flex; background: var(--popover) }
.chart button { flex: 1; display: flex; flex-wrap: wrap; align-items: baseline; justify-content: center; gap: 0 0.25em; min-height: 0; padding: 0.15rem 0; border-radius: 0; line-height: 1.3 }
.chart button:hover { background: var(--selected) }
.chart span { font-size: 1.2rem }
.chart small { font-size: 0.7rem; color: var(--muted-foreground) }
@media (width < 34rem) {
  .chart button { flex-direction: column; align-items: center; line-height: 1.1 }
}

/* The collection */
.topics { display: flex; flex-wrap: wrap; gap: 0.5rem; scroll-margin-top: 5rem }
.topics button { min-height: 2.4rem; padding-inline: 1rem; border: 1px solid var(--border); border-radius: 2rem; background: var(--card) }
.topics button[aria-pressed=true] { border-color: var(--primary); background: var(--primary); color: var(--primary-foreground) }
.topics small { color: inherit; opacity: 0.8 }
.tools { --gap: 1rem }
.tools input { flex: 0 1 24rem }
.sentence-card { display: grid; grid-template-rows: 1fr auto; gap: 0.75rem; break-inside: avoid }
.sentence-card .row { min-height: 1.75rem }
@media (width < 40rem) {
  .topics { flex-wrap: nowrap; overflow-x: auto }
  .topics button { flex: none }
}
@media print {
  .topics, .tools, .sentence-card button { display: none }
}

/* Practice */
.round { display: grid; gap: 0.75rem; width: 100%; max-width: 44rem; margin: 1rem auto 0; text-align: center }
.round p { margin: 0 }
.round progress { width: 100% }
.round > .row { justify-content: center }
.round > .row button { flex: 1 1 0; max-width: 12rem; min-height: 3rem }
.flash-card { display: grid; gap: 1rem; place-content: center; justify-items: center; min-height: 19rem }
.flash-card .spelled { font-size: clamp(1.15rem, 3.5vw, 1.6rem) }
.flash-card .question { font-family: var(--font-heading); font-size: 1.25em; color: var(--foreground) }
.flash-card > svg { width: 3rem; height: 3rem; color: var(--success) }

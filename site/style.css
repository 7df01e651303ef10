@import "stet/look";

@palette { color: #1d5566; gray: warm }

:root {
  --font-size: 16px;
  --font-heading: "Iowan Old Style", "Palatino Linotype", Palatino, Georgia, serif;
  --font-syllabary: "Noto Sans Cherokee", "Plantagenet Cherokee", Gadugi, Galvji, serif;
}

:lang(chr):not(:lang(chr-Latn)) { font-family: var(--font-syllabary) }

/* The header */
.brand { font-family: var(--font-heading); font-size: 1.15rem }
.brand .mark { padding: 0.1em 0.45em; border-radius: var(--radius); background: var(--primary); color: var(--primary-foreground) }
.account { display: flex; align-items: center; gap: 0.5rem; color: inherit; text-decoration: none }

/* Signing in */
.sign-in { width: 100%; max-width: 24rem; margin-inline: auto }
.signed-out { visibility: hidden }
.sign-in-again { width: 26rem; border: 0; background: none; box-shadow: none }
.sign-in-again[open] { display: grid; gap: 1rem }
.sign-in-again > .row { order: -1 }
.sign-in-again::backdrop { background: var(--background) }
fieldset[name=code] { display: contents }

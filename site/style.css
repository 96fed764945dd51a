@import "stet/look";

/* The build works out the page's colors from this one. `stet doc PAGE-PARTS.look` has the other settings, and the classes. */
@palette { color: #4d7c0f; gray: warm }

.logo { width: 1.75rem; height: 1.75rem; flex: none }
.short-form { max-width: 26rem }
.tight { --gap: 0.375rem }
footer > .aside { margin-inline-end: auto }
.pair { display: grid; grid-template-columns: repeat(auto-fit, minmax(9rem, 1fr)); gap: 1rem }

/* Signing in */
.doorway { padding-block-start: 12vh }
.sign-in .logo { width: 3.5rem; height: 3.5rem }
.sign-in { width: 100%; max-width: 24rem; margin-inline: auto }
.signed-out { visibility: hidden }
.sign-in-again { width: 26rem; border: 0; background: none; box-shadow: none }
.sign-in-again[open] { display: grid; gap: 1rem }
.sign-in-again > .row { order: -1 }
.sign-in-again::backdrop { background: var(--background) }

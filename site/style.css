@import "stet/look";

@palette { color: #c2410c; gray: warm }

:root { --radius: 10px; --font-size: 15px }

h1 { font-weight: 800; letter-spacing: -0.02em }
h1, h2 { overflow-wrap: anywhere }

/* Signing in */
.masthead { display: grid; justify-items: center; gap: 0.25rem; margin-top: 6vh; text-align: center }
.masthead svg { width: 3rem; height: 3rem; color: var(--primary-text) }
.masthead svg + p { font-size: 2rem; font-weight: 800; letter-spacing: -0.03em; color: var(--foreground) }
.sign-in { width: 100%; max-width: 24rem; margin-inline: auto }
.signed-out { visibility: hidden }
.sign-in-again { width: 26rem; border: 0; background: none; box-shadow: none }
.sign-in-again[open] { display: grid; gap: 1rem }
.sign-in-again > .row { order: -1 }
.sign-in-again::backdrop { background: var(--background) }
fieldset[name=code] { display: contents }

/* The list of pools */
.pool-cards { display: grid; grid-template-columns: repeat(auto-fill, minmax(min(20rem, 100%), 1fr)); gap: 1rem; padding: 0; list-style: none }

/* Setting up a pool */
.setup { max-width: 44rem }
.draw { display: grid; grid-template-columns: repeat(auto-fit, minmax(min(15rem, 100%), 1fr)); gap: 0.75rem; width: 100% }
.draw > div { --gap: 0.5rem; padding: 0.75rem; border-radius: var(--radius); background: var(--muted) }
.draw input { width: 100% }

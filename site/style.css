@import "stet/look";

/* Oxblood on butcher's paper. The build works out the other colors from this one. */
@palette { color: #8f2d25; gray: warm }

:root {
  --background: light-dark(#faf6ef, #191412);
  --card: light-dark(#fffefb, #231c19);
  --font-heading: "Iowan Old Style", Charter, Georgia, "Noto Serif", "Liberation Serif", serif;
  --font-size: 15px;
}

h1 { font-size: 1.9rem }
h2 { font-size: 1.2rem }
.brand { min-width: 0; font-family: var(--font-heading) }
.brand > span { max-width: 16rem; overflow: hidden; text-overflow: ellipsis; white-space: nowrap }

.cards { display: grid; grid-template-columns: repeat(auto-fill, minmax(min(19rem, 100%), 1fr)); gap: 1rem }
.field { display: grid; gap: 0.3rem; align-content: start }
.figure { font: 600 1.75rem / 1.1 var(--font-heading); font-variant-numeric: lining-nums; white-space: nowrap }

/* Signing in */
.sign-in { width: 100%; max-width: 24rem; margin-inline: auto }
.signed-out { visibility: hidden }
.sign-in-again { width: 26rem; border: 0; background: none; box-shadow: none }
.sign-in-again[open] { display: grid; gap: 1rem }
.sign-in-again > .row { order: -1 }
.sign-in-again::backdrop { background: var(--background) }
fieldset[name=code] { display: contents }

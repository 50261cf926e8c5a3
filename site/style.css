@import "stet/look";

/* Oxblood on butcher's paper. The build works out the other colors from this one. */
@palette { color: #8f2d25; gray: warm }

:root {
  --background: light-dark(#faf6ef, #191412);
  --card: light-dark(#fffefb, #231c19);
  --muted: light-dark(#f7f1e7, #2a221e);
  --secondary: light-dark(#f0e8da, #352b26);
  --font-heading: "Iowan Old Style", Charter, Georgia, "Noto Serif", "Liberation Serif", serif;
  --font-size: 15px;
}

/* Any name or note may be a link, or have nowhere else to break. */
body { overflow-wrap: anywhere }
nav { overflow-wrap: normal }
.list small, .chip, .chip *, [role=option] { white-space: normal }

/* A message may list a hundred packages. */
.toast > :first-child { max-height: 20dvh; overflow-y: auto }

h1 { font-size: 1.9rem }
h2 { font-size: 1.2rem }
.brand { min-width: 0; font-family: var(--font-heading) }
.brand > span { max-width: 16rem; overflow: hidden; text-overflow: ellipsis; white-space: nowrap }

.cards { display: grid; grid-template-columns: repeat(auto-fill, minmax(min(19rem, 100%), 1fr)); gap: 1rem }
.field { display: grid; gap: 0.3rem; align-content: start }
.figure { margin: 0; font: 600 1.75rem / 1.1 var(--font-heading); font-variant-numeric: lining-nums; white-space: nowrap }

/* While packages are ticked, their buttons have the toasts' usual place. */
.notices:has(~ * .basket) .toasts { --toasts-inset: 4rem 1rem auto auto }

/* On a phone, the navigation is along the bottom. */
@media (width < 48rem) {
  .toasts { --toasts-inset: auto 1rem 4.5rem auto }
  .notices:has(~ * .basket) .toasts { --toasts-inset: 0.5rem 1rem auto auto }
}

/* A request or an offer that's waiting for its answer */
.proposal { display: flex; flex-direction: column; gap: 0.9rem }
.proposal > * { margin-block: 0 }
.proposal > q { font-style: italic }
.proposal > footer { margin-top: auto }
.proposal > footer:empty { display: none }

/* Each class has one color, wherever it's shown. */
.beef-steak { --class-color: light-dark(#a8322a, #e5695e) }
.beef-roast { --class-color: light-dark(#c9772b, #e9a15c) }
.beef-ribs { --class-color: light-dark(#7b4468, #c58ab1) }
.beef-stew { --class-color: light-dark(#5f7d3c, #9dbb76) }
.beef-ground { --class-color: light-dark(#3e7489, #7db4c9) }
.beef-bones { --class-color: light-dark(#8c7c63, #c0b094) }
.beef-own1 { --class-color: light-dark(#a68500, #e8cc4a) }
.beef-own2 { --class-color: light-dark(#3d4fb5, #8f9df5) }
.beef-own3 { --class-color: light-dark(#c93d8a, #f58fc4) }
.beef-own4 { --class-color: light-dark(#0b8f7b, #4fd6bf) }
.beef-own5 { --class-color: light-dark(#8447d1, #bb8ff7) }
.beef-own6 { --class-color: light-dark(#2a9c2f, #62d967) }
.beef-own7 { --class-color: light-dark(#1b93e0, #4aaeff) }
.beef-own8 { --class-color: light-dark(#5a3417, #b07a4d) }
.beef-own9 { --class-color: light-dark(#f0643c, #ffc2ad) }
.beef-own10 { --class-color: light-dark(#2f3640, #e4e8ee) }

.class-name { white-space: nowrap }

/* The name of an order's own class may be wider than its place on a phone. */
.class-name[class*=beef-own] { white-space: normal }

@media (width >= 48rem) {
  td > .class-name[class*=beef-own] { white-space: nowrap }
}

.class-name::before {
  content: "";
  display: inline-block;
  width: 0.65em;
  height: 0.65em;
  margin-inline-end: 0.45em;
  border-radius: 50%;
  background: var(--class-color);
}

/* Signing in */
.sign-in { width: 100%; max-width: 24rem; margin-inline: auto }
.signed-out { visibility: hidden }
.sign-in-again { width: 26rem; border: 0; background: none; box-shadow: none }
.sign-in-again[open] { display: grid; gap: 1rem }
.sign-in-again > .row { order: -1 }
.sign-in-again::backdrop { background: var(--background) }
fieldset[name=code] { display: contents }

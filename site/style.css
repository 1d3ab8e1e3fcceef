@import "stet/look";

/* Madder red, as on a spool of thread, over warm paper. */
@palette { color: #a8322d; gray: warm }

:root {
  --font-size: 15px;
  --font-heading: "Iowan Old Style", "Palatino Linotype", Palatino, Charter, Georgia, "Liberation Serif", serif;
  --background: light-dark(#fcf9f3, #171412);
  --paper: light-dark(#fffefb, #211d1a);
}

h1, h2, h3 { font-family: var(--font-heading); letter-spacing: -.01em; overflow-wrap: anywhere }
h1 { font-size: clamp(1.8rem, 5vw, 2.4rem) }
h2 { font-size: 1.5rem }
.flow > section { border-top: 2px dashed var(--border) }
nav .badge { padding-inline: .45rem; border-radius: 1rem; background: var(--primary); color: var(--primary-foreground) }

/* These space what's in them with gaps. */
:is(.banner, .cards, .heading, .legs, .desk, .tale) :is(h1, h2, h3, p) { margin: 0 }

.yarn-1 { --yarn: light-dark(#b3382f, #f08b80) }
.yarn-2 { --yarn: light-dark(#23708a, #6fc0da) }
.yarn-3 { --yarn: light-dark(#94640a, #e5b655) }
.yarn-4 { --yarn: light-dark(#7648a3, #c19ce8) }
.yarn-5 { --yarn: light-dark(#3d7734, #8fcb83) }
.yarn-0 { --yarn: light-dark(#ac3777, #ee92c3) }

.prose { font: 1.2rem/1.6 var(--font-heading); white-space: pre-wrap; overflow-wrap: anywhere }
main p.struck { font-style: italic; color: var(--muted-foreground) }
.eyebrow { font: 600 .75rem/1.5 var(--font-sans); letter-spacing: .08em; text-transform: uppercase; color: var(--primary-text) }

.banner {
  display: flex; flex-wrap: wrap; align-items: center; justify-content: space-between; gap: 1rem;
  padding: 1.1rem 1.4rem; border-radius: var(--radius);
  background: color-mix(in oklab, var(--primary) 8%, var(--paper));
  outline: 1.5px dashed color-mix(in oklab, var(--primary) 45%, transparent); outline-offset: -6px;
}

.cards { display: grid; grid-template-columns: repeat(auto-fill, minmax(min(23rem, 100%), 1fr)); gap: 1rem; list-style: none; padding: 0 }
.cards > li { display: flex; flex-direction: column; gap: .55rem; margin: 0; background: var(--paper) }
.cards :is(h2, h3) { font-size: 1.35rem }
.cards :is(h2, h3) a { color: inherit; text-decoration: none }
.cards :is(h2, h3) a:hover { color: var(--primary-text); text-decoration: underline }
.cards footer { display: flex; align-items: center; justify-content: space-between; gap: 1rem; margin-top: auto; padding-top: .4rem }

.account-link { display: flex; align-items: center; gap: .5rem; color: inherit; text-decoration: none }
.account-link .wide-only { max-width: 10rem; overflow: hidden; text-overflow: ellipsis; white-space: nowrap }

.sign-in { width: 100%; max-width: 24rem; margin-inline: auto }
.signed-out { visibility: hidden }
.sign-in-again { width: 26rem; border: 0; background: none; box-shadow: none }
.sign-in-again[open] { display: grid; gap: 1rem }
.sign-in-again > .row { order: -1 }
.sign-in-again::backdrop { background: var(--background) }
fieldset[name=code] { display: contents }

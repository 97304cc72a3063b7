@import "stet/look";

@palette { color: #6b3fa0; gray: warm }

:root {
  --radius: 10px;
  --font-heading: "Iowan Old Style", "Palatino Linotype", Palatino, Georgia, serif;
  --sun: #ffc46b;
  --dusk: linear-gradient(175deg, #1b1740 0%, #43276b 45%, #8c3a66 80%, #b8503f 100%);
}

.account-link { display: flex; align-items: center; gap: .5rem; color: inherit; text-decoration: none }
.person { display: flex; align-items: center; gap: .65rem }
.person b { font-weight: 550 }
.person small { display: block }
.desk-choice { min-width: 11rem }
.timetable { min-height: 8rem; max-height: 14rem }
dialog { text-align: start }
dialog.confirm p { max-height: 50dvh; overflow-y: auto; white-space: pre-line }
dialog.roomy { width: 40rem }
.short-form { max-width: 28rem }
/* A name may be wider than a phone, and have no space to break at. */
h2, bdi, dialog, [role=option], .desk-choice > span { white-space: normal; overflow-wrap: anywhere }
@media print { .screen-only, .shell > header { display: none !important } }

/* Signing in */
.doorway {
  display: grid;
  grid-template-columns: minmax(0, 24rem);
  place-content: center;
  gap: 1.5rem;
  min-height: 100dvh;
  padding: 1.5rem;
  background: var(--dusk);
}
.doorway > hgroup, .doorway > hgroup p, .doorway > h1, .doorway > p { color: white; text-align: center }
.doorway > hgroup svg { width: 3rem; height: 3rem; margin-inline: auto; color: var(--sun) }
.doorway .wordmark { font: 600 2rem var(--font-heading) }
.sign-in { width: 100%; max-width: 24rem; margin-inline: auto }
.signed-out { visibility: hidden }
.sign-in-again { width: 26rem; border: 0; background: none; box-shadow: none }
.sign-in-again[open] { display: grid; gap: 1rem }
.sign-in-again > .row { order: -1 }
.sign-in-again::backdrop { background: var(--background) }
fieldset[name=code] { display: contents }

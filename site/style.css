@import "stet/look";

/* The pink of a flyer, on the gray of newsprint. A view's own styles are in the .css beside it. */
@palette { color: #c2185b; gray: warm }

:root { --font-heading: "Iowan Old Style", Charter, Georgia, "Liberation Serif", serif }

h1 { font-size: clamp(1.6rem, 5vw, 2.1rem); overflow-wrap: anywhere }
header:has(> .edit) { flex-wrap: nowrap }
header > .edit { flex: none }
footer > .delete { margin-inline-end: auto; color: var(--destructive) }
.brand { font-family: var(--font-heading); font-size: 1.2rem }
.brand svg { fill: currentColor }
.stars { color: var(--warning-mark); letter-spacing: 0.08em; white-space: nowrap }

.welcome {
  display: grid;
  grid-template-columns: repeat(auto-fit, minmax(min(100%, 20rem), 1fr));
  place-content: center;
  align-items: center;
  gap: 2.5rem;
  max-width: 58rem;
  min-height: 100dvh;
  margin-inline: auto;
  padding: 1.5rem;
}
.welcome h1 { margin-block: 0.25rem 1rem; font-size: clamp(2.4rem, 6vw, 3.6rem); line-height: 1.05 }
.welcome h1 + p { color: var(--muted-foreground); font-size: 1.15rem }
.welcome .stars { font-size: 1.8rem }

.sign-in { width: 100%; max-width: 24rem; margin-inline: auto }
.signed-out { visibility: hidden }
.sign-in-again { width: 26rem; border: 0; background: none; box-shadow: none }
.sign-in-again[open] { display: grid; gap: 1rem }
.sign-in-again > .row { order: -1 }
.sign-in-again::backdrop { background: var(--background) }
fieldset[name=code] { display: contents }

/* A calendar, whose squares may be checkboxes. */
.weeks { display: grid; grid-template-columns: repeat(7, minmax(0, 1fr)); gap: 4px }
.weekday { color: var(--muted-foreground); text-align: center }
.day-box {
  position: relative;
  display: flex;
  align-items: center;
  justify-content: center;
  min-height: 2.5rem;
  border: 1px solid var(--border);
  border-radius: var(--radius);
  font-size: 0.8rem;
  line-height: 1.15;
  text-align: center;
}
.day-box input { position: absolute; inset: 0; width: 100%; height: 100%; margin: 0; opacity: 0; cursor: pointer }
.day-box:has(:checked) { border-color: var(--primary); background: var(--primary); color: var(--primary-foreground) }
.day-box:has(:focus-visible) { outline: 2px solid var(--ring); outline-offset: 2px }
.day-box.muted:not(:has(:checked)) { border-style: dashed }

/* Fields side by side, in a dialog that has room for them. */
dialog.roomy { width: 34rem }
.fields { display: grid; grid-template-columns: repeat(auto-fit, minmax(9rem, 1fr)); gap: 0.75rem }

/* A row's second line wraps on a phone, since what would be cut off is usually a date. */
.list small { white-space: normal; overflow-wrap: anywhere }
p.alert { max-width: none }

/* A name that leads to its own screen. */
h3:has(> a) { margin: 0 }
:is(h2, h3) > a { color: inherit; text-decoration: none }
:is(h2, h3) > a:hover { text-decoration: underline }

@import "stet/look";

/* Ink on newsprint. Red is kept for a missed deadline, and amber for a note that has opened. */
@palette { color: #1f4068; gray: warm }

:root {
  --font-heading: "Iowan Old Style", Charter, Georgia, "Liberation Serif", serif;
  --radius: 6px;
  --opened: #e3a127;
}

main.flow:not(.narrow) { max-width: 68rem }
main { overflow-wrap: anywhere }
h1, h2, h3 { font-family: var(--font-heading) }
h1 { font-size: 2rem }
h2 { font-size: 1.3rem }
h3 { font-size: 1.15rem }

.card p, form p { margin-block: 0 }
form.card, form.with-aside { max-width: none }

.with-aside {
  display: grid;
  grid-template-columns: minmax(0, 1fr);
  gap: 1.5rem;
  align-items: start;
}

@media (min-width: 64rem) { .with-aside { grid-template-columns: minmax(0, 3fr) minmax(0, 2fr) } }

.halves {
  display: grid;
  grid-template-columns: repeat(auto-fit, minmax(min(100%, 22rem), 1fr));
  gap: 2rem 2.5rem;
  align-items: start;
  margin-top: 1.75rem;
}

.contact .remark { margin-block: 0.25rem 0; white-space: pre-wrap }
.search { scroll-margin-top: 3rem } /* A phone has a bar along the top. */
.search .halves { margin-top: 0 }

.tiles {
  display: grid;
  grid-template-columns: repeat(auto-fill, minmax(min(100%, 24rem), 1fr));
  gap: 1.5rem;
  align-items: start;
}

.grow { flex: 1 1 12rem; min-width: 0 }

.eyebrow {
  color: var(--primary-text);
  font-size: 0.75rem;
  font-weight: 700;
  letter-spacing: 0.08em;
  text-transform: uppercase;
}

.hint { display: block; margin-top: 0.375rem; color: var(--muted-foreground) }
.alert { max-width: none }
.list small { white-space: normal } /* The look would cut it off at the end of its first line. */
p.empty { max-width: none; border: 1px dashed var(--border); border-radius: var(--radius) }
.stages { margin-bottom: 0; padding: 0; list-style: none }

/* Her form and her reader's screen share this, so that both show a line in the same order. A note
   doesn't save a direction, so neither its first letter nor her browser may choose one. */
.note-text { font: 1.1rem / 1.55 var(--font-heading); white-space: pre-wrap; direction: ltr }
textarea.note-text { min-height: 20rem }

.remark { font: italic 1.05rem / 1.4 var(--font-heading) }
form.short-form { max-width: 28rem }

.sign-in { width: 100%; max-width: 24rem; margin-inline: auto }
.signed-out { visibility: hidden }
.sign-in-again { width: 26rem; border: 0; background: none; box-shadow: none }
.sign-in-again[open] { display: grid; gap: 1rem }
.sign-in-again > .row { order: -1 }
.sign-in-again::backdrop { background: var(--background) }
fieldset[name=code] { display: contents }

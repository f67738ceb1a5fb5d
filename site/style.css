@import "stet/look";

/* The build works out the page's colors from this one. `stet doc PAGE-PARTS.look` has the other settings, and the classes. */
@palette { color: #2f6b62; gray: warm }

:root { --radius: 0.75rem }

/* The frame. Claimants and helpers get larger text in a single column. */
.brand-mark {
  display: inline-grid; place-items: center; flex: none; width: 1.9rem; height: 1.9rem;
  border-radius: 50% 50% 50% 0.25rem; background: var(--primary); color: var(--primary-foreground);
  font-weight: 700;
}
.own-account { display: flex; align-items: center; gap: 0.5rem; color: inherit; text-decoration: none }
.reading { max-width: 34rem }
main.calm.doorway { max-width: 32rem; padding-top: 8vh }
.tagline { margin-bottom: 1.5rem; color: var(--muted-foreground); text-align: center; text-wrap: balance }
.doorway .brand { display: flex; justify-content: center; align-items: center; gap: 0.6rem; font-size: 1.25rem; font-weight: 600 }


/* What people have typed keeps its lines, and can't widen the page. */
.typed { white-space: pre-line }
.typed, h1, h2, h3 { overflow-wrap: anywhere }
.nothing { padding: 1rem; border: 1px dashed var(--border); border-radius: var(--radius); color: var(--muted-foreground) }
.pair { display: grid; grid-template-columns: 3fr 2fr; gap: 0.75rem; align-items: start }

.entry > :not(dialog), .entry > footer > p, .question > *, .question .row > p, .reply-date > p,
.reply > *, .stages > section > *, form.card > p, .card.stack > p { margin-block: 0 }
.withdrawal, .stages .nothing, .stages .alert, main.calm :is(form, .nothing, .alert) { max-width: none }

.places { display: inline-flex; gap: 0.25rem }
.places > span { width: 0.8rem; height: 0.8rem; border: 2px solid var(--primary); border-radius: 50% 50% 50% 2px }
.places > .filled { background: var(--primary) }
.places > .extra { opacity: 0.35 }

/* A claimant's line, as staff see it. */
.helped-by { --gap: 0.25rem 0.5rem; min-width: 0; overflow-wrap: anywhere }
.with-aside { display: grid; grid-template-columns: minmax(0, 1fr) 24rem; gap: 2rem; align-items: start }
.stats + .with-aside { margin-top: 2.5rem }
.stages { display: grid; gap: 2rem }
.stages > section { display: grid; gap: 0.75rem; margin: 0; padding: 0; border: 0 }
.stages header { display: flex; flex-wrap: wrap; align-items: center; justify-content: space-between; gap: 0.25rem 1rem }
.stages h2 { display: flex; align-items: center; gap: 0.5rem }
.stages header > p { color: var(--muted-foreground); font-size: 0.875rem }
.entries { display: grid; gap: 0.75rem; margin: 0; padding: 0; list-style: none }
.entries:empty { display: none }
.entry { display: grid; gap: 0.5rem; margin: 0; padding: 1rem 1.25rem }
.entry.is-waiting { border: 1px dashed var(--input); background: none; box-shadow: none }
.entry > footer { display: flex; flex-wrap: wrap; align-items: center; justify-content: start; gap: 0.4rem }
.entry > footer > .status { margin-inline-end: auto }
.entry h3 { font-size: 1rem }
.entry > footer:empty { display: none }
.reply { display: grid; gap: 0.25rem; padding: 0.75rem 1rem; border-radius: var(--radius); background: color-mix(in srgb, var(--primary) 9%, transparent) }
.reply.unclear { background: color-mix(in srgb, goldenrod 20%, transparent) }
.withdrawal { padding: 0.6rem 1rem; border-radius: var(--radius); background: var(--muted); color: var(--muted-foreground) }
.attachment { display: flex; align-items: center; gap: 0.35rem; overflow-wrap: anywhere }
.signature { overflow-wrap: anywhere; color: var(--muted-foreground); font-size: 0.875em }
.byline { display: flex; flex-wrap: wrap; align-items: center; gap: 0.25rem 0.5rem; color: var(--muted-foreground); font-size: 0.875rem }
.similar { display: grid; gap: 0.75rem; padding: 0.75rem; border-radius: var(--radius); background: color-mix(in srgb, goldenrod 14%, transparent) }
.similar:empty { display: contents }
.similar-question { display: grid; gap: 0.35rem; overflow-wrap: anywhere }
.similar-question > *, .similar > * { margin: 0 }
.similar-question > button { justify-self: start; border: 1px solid var(--input); background: var(--card) }
@media (width < 60rem) { .with-aside { grid-template-columns: minmax(0, 1fr) } }

/* The claimant's screens. */
main.calm { max-width: 50rem; font-size: 1.125rem; line-height: 1.55 }
main.calm :is(button, input, textarea, label, legend, .alert, hgroup > p) { font-size: inherit }
main.calm :is(button, .button, input[type=email], input[type=password]) { min-height: 2.75rem }
main.calm h1 { font-size: 1.75rem }
main.calm h2 { font-size: 1.25rem }
main.calm .card { padding: clamp(1rem, 4vw, 2rem) }
.promises { display: grid; gap: 0.5rem }
.promises > ::marker { color: var(--primary-text); font-weight: 700 }
.tiles { display: flex; flex-flow: row wrap; gap: 0.5rem; padding: 0; border: 0 }
.tiles > label {
  display: flex; flex: 1 0 auto; align-items: center; justify-content: center; gap: 0.5rem; min-height: 3.5rem;
  padding-inline: 0.75rem; border: 2px solid var(--border); border-radius: var(--radius);
  font-weight: 600; white-space: nowrap; cursor: pointer;
}
.tiles input { margin: 0 }
.tiles > label:has(:checked) { border-color: var(--primary); background: color-mix(in srgb, var(--primary) 10%, transparent) }
.tiles > .field-error { flex-basis: 100% }
#pace { flex-wrap: nowrap; align-items: baseline }
.questions { display: grid; gap: 1.5rem; outline: none }
.questions:empty { display: none }
.question > .row { flex-wrap: nowrap }
.read-aloud { flex: none; margin-inline-end: -0.75rem }
.question { display: grid; gap: 1rem; border-top: 4px solid var(--primary) }
main.calm .question h2 { margin-top: -0.5rem; font-size: 1.5rem; line-height: 1.3 }
.earlier > .typed { display: block }
.reply-date {
  display: flex; flex-wrap: wrap; align-items: center; gap: 0.25rem 0.6rem; padding: 0.6rem 1rem;
  border-radius: var(--radius); background: var(--muted);
}
.reply-date > p { flex: 1 1 12rem }
.reply-date.late { background: color-mix(in srgb, goldenrod 20%, transparent) }
.all-done { display: grid; justify-items: center; gap: 1rem; text-align: center }
.all-done > svg { width: 3rem; height: 3rem; color: var(--primary-text) }
.current-helper > p { flex: 1 1 14rem; overflow-wrap: anywhere }
.folded > summary { font-weight: 400 }
.folded > summary::after { flex: none }

/* Breaks. */
.break-offer { margin-top: 2.5rem }
.break-offer > p, #on-break > p { flex: 1 1 16rem; max-width: none; margin: 0 }
.all-done > .row { justify-content: center }
.all-done > .row:empty { display: none }
.all-done dialog { text-align: start }
main.calm input[type=date] { min-height: 2.75rem }
.new-dates { display: grid; gap: 0.75rem; padding: 0.75rem 1rem; border-radius: var(--radius); background: var(--muted) }
.new-dates:empty { display: contents }
.new-dates > p, #choice-of-days, #breaks-left { margin: 0 }
.new-date { display: grid; overflow-wrap: anywhere }
.new-dates strong { display: inline-block }

/* Signing in. */
.sign-in { width: 100%; margin-inline: auto }
.signed-out { visibility: hidden }
.sign-in-again { width: 26rem; border: 0; background: none; box-shadow: none }
.sign-in-again[open] { display: grid; gap: 1rem }
.sign-in-again > .row { order: -1 }
.sign-in-again::backdrop { background: var(--background) }
fieldset[name=code] { display: contents }

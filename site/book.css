/* A sheet of the book, with the shadow of the spine and the edges of the pages beneath. */
main.sheet {
  width: min(100% - 3rem, 72rem);
  max-width: none;
  margin: 1.75rem auto 3rem;
  padding: 2rem 2.25rem 2.5rem 3rem;
  border-radius: 2px 10px 10px 2px;
  background: linear-gradient(90deg, #d9cca6, #f6eed6 0.6rem, var(--paper) 2.2rem);
  box-shadow: 1px 1px 0 #cdc19f, 3px 3px 0 var(--paper), 4px 4px 0 #cdc19f, 0 0.6rem 1.6rem #4b3d1a2b;
}
main.sheet.narrow { max-width: 38rem }
.sheet > :is(hgroup, header) p { font-family: var(--font-heading); font-size: 1.1rem; font-style: italic }
.tools, .tools nav { --gap: 0.4rem }
.tools :is(select, input) { width: auto }

/* A slip of paper tucked into the book. */
.slip {
  display: flex;
  align-items: center;
  gap: 0.6rem;
  width: fit-content;
  padding: 0.6rem 1.1rem;
  background: #fbeea5;
  box-shadow: 1px 2px 4px #0003;
  color: var(--ink);
  font: italic 1.15rem var(--font-heading);
  rotate: -0.7deg;
}

.days { border-bottom: 3px double var(--ink) }
.day { display: grid; grid-template-columns: 7.5rem 1fr; border-top: 1px solid var(--ink) }
.day:first-child { border-top: 3px double var(--ink) }
.day > header { display: flex; flex-direction: column; place-content: start; align-items: start; gap: 0.25rem; padding-block: 0.75rem }
.day > header h2 { display: grid; flex: none; font-size: 1.1rem; font-weight: 400; line-height: 1.1 }
.day > header h2 b { font-size: 2.3rem; font-weight: 400 }
.day > header button { color: var(--pencil); font-size: 0.8rem; text-decoration: none }
.today > header :is(h2, small) { color: var(--red-ink) }
.day .ruled { border-left: 3px double var(--margin-line) }

/* The margin's line is part of the paper, so it runs on where nothing is written. */
.ruled {
  --margin-width: min(21rem, 42%);
  min-width: 0;
  background: linear-gradient(270deg,
    transparent var(--margin-width), var(--margin-line) 0 calc(var(--margin-width) + 1px), transparent 0);
}
.sheet > .ruled { border-block: 3px double var(--ink) }
.ruled > * + * { border-top: 1px solid var(--ruling) }
.entry, .moved { padding-block: 0.7rem }
.with-margin { display: grid; grid-template-columns: minmax(0, 1fr) var(--margin-width); overflow-wrap: anywhere }
.entry > div + div { margin-top: 0.35rem }
.writing { margin: 0; padding-inline: 1.1rem }
.blank { padding: 0.9rem 1.1rem; color: var(--pencil); font-family: var(--font-heading); font-style: italic }

.entry h3 { margin: 0; font-size: 1.12rem; font-weight: 400 }
.entry h3 a { color: var(--foreground); font-weight: 700; text-decoration-color: #0003 }
.wording { display: flex; flex-wrap: wrap; align-items: center; gap: 0.2rem 0.8rem; margin-block: 0.15rem }
.ink { color: var(--ink); font: 700 1.25rem/1.45 var(--font-heading) }
.pencil { color: var(--pencil); font: italic 1.2rem/1.5 "Segoe Print", "Bradley Hand", var(--font-heading) }
.pencil > span { border-bottom: 1px dashed #a39f94 }
.ink del { font-weight: 400 }
del { text-decoration: line-through 1px var(--red-ink) }
.moved del { margin-right: 0.8rem; color: var(--pencil); font: 1.05rem var(--font-heading) }
.standing, .clash { margin: 0; color: var(--pencil); font-size: 0.8rem }
.clash { color: var(--red-ink) }
.stranded { display: block; color: var(--red-ink); font-size: 0.8rem }
.other-cover, .busy { display: grid; gap: 0.2rem; background: #fbeea5; overflow-wrap: anywhere }
dialog hgroup { overflow-wrap: anywhere }
.other-cover p { margin: 0 }
.actions { --gap: 0.4rem; padding-inline: 1.1rem }
.actions:not(:has(button)) { display: none }
@media (min-width: 72rem) {
  .entry { position: relative }
  .actions { position: absolute; right: var(--margin-width); bottom: 0.8rem }
  .clash { margin-right: 14rem } /* This leaves room for the buttons. */
}
.stamp {
  display: inline-block;
  padding: 0.1rem 0.45rem;
  border: 2px solid;
  border-radius: 3px;
  color: var(--red-ink);
  font: 700 0.7rem/1.4 var(--font-sans);
  letter-spacing: 0.07em;
  text-transform: uppercase;
  white-space: nowrap;
  rotate: -2deg;
}

.margin { margin: 0; padding: 0.15rem 0 0 0.9rem; font-size: 0.8rem; line-height: 1.45; list-style: none }
.margin li { margin: 0 0 0.3rem }
.margin [aria-current] { background: #fbeea5; box-shadow: 0 0 0 0.25rem #fbeea5 }
.signature { display: flex; flex-wrap: wrap; justify-content: space-between; column-gap: 0.6rem; margin: 0 }
.signature b { font-weight: 600 }
.signature time { color: var(--pencil) }
q { color: var(--ink); font: italic 0.98rem/1.3 var(--font-heading) }
.remark-form { max-width: 32rem }
.cover { margin: 0; color: var(--ink) }
.verdict { margin: 0; color: #2b6140 }
.verdict.late { color: var(--red-ink) }

/* The month's end */
.sheet .stats { padding-block: 1rem; border-top: 3px double var(--ink); border-bottom: 1px solid var(--ink) }
.stats > div { padding-block: 0; border: 0 }
.stats dd { color: var(--ink); font-family: var(--font-heading); font-weight: 400 }
.sheet .stats.pay { margin-top: 0; border-top: 0 }
.closed { font: italic 1.1rem var(--font-heading) }
.closed .stamp { margin-right: 0.3rem; color: var(--ink) }
.stats .to-pay dd { font-weight: 700; text-decoration: underline double 1px; text-underline-offset: 0.3rem }
.owed, .stats .owed dd { color: var(--red-ink) }
.ledger td { height: auto; padding-block: 0.6rem; border-color: var(--ruling); white-space: normal }
.ledger small { display: block; color: var(--pencil) }
/* The list has ten columns, which fit only if each is as narrow as its figures. */
@media (min-width: 48rem), print {
  .totals table { table-layout: auto; width: 100%; min-width: 0 !important }
  .totals :is(th, td) { padding-inline: 0.35rem }
  .totals th, .totals th :is(button, span) { height: auto; white-space: normal }
  .totals td:nth-child(n + 3) { white-space: nowrap }
}
.late-links { display: grid; gap: 0.2rem }
.cited { display: block; max-width: 24rem; color: inherit; font-size: 0.8rem; text-decoration: none }
.cited .signature { justify-content: start }
.cited time { color: var(--ink); text-decoration: underline }
.footnote { max-width: 44rem; color: var(--pencil); font: italic 1rem/1.4 var(--font-heading) }

/* A phone has no room for a margin at the side, so the notes go under their wording. */
@media screen and (max-width: 48rem) {
  main.sheet { width: 100%; margin: 0; padding: 1.25rem 1rem 2rem; background: var(--paper); box-shadow: none }
  .light .shell { background: var(--paper) }
  .ledger td { padding-block: 0.1rem }
  .ledger td:has(.cited, .late-links) { flex: 1 0 100%; order: 1 }
  .ledger td:has(.hours) { flex: 1 0 55% }
  .sheet h1 { font-size: 1.6rem }
  .day, .with-margin { display: block }
  .day > header { flex-direction: row; align-items: baseline; gap: 0.6rem; padding-bottom: 0 }
  .day > header h2 { display: block; font-size: 1.3rem }
  .day > header h2 b { font-size: inherit }
  .ruled, .day .ruled { border-left: 0; background: none }
  .writing, .blank, .actions { padding-inline: 0 }
  .margin { margin-block: 0.5rem; border-left: 1px solid var(--margin-line) }
}

@media print {
  main.sheet { width: 100%; margin: 0; padding: 0; background: none; box-shadow: none }
  .tools, .sheet :is(button, form):not(th *) { display: none }
}

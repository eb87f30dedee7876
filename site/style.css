@import "stet/look";
@import "./book.css";

@palette { color: #1f3566; gray: warm }

/* The book is cream paper in a green cloth binding, whether the device is light or dark. */
:root {
  color-scheme: light;
  --paper: #fdf8e9;
  --desk: #ece3cd;
  --cloth: #22403a;
  --gilt: #e9d39b;
  --ink: #16295c;
  --pencil: #66635d;
  --red-ink: #a3271f;
  --ruling: #cfdbe0;
  --margin-line: #dfa39b;

  --background: var(--paper);
  --card: var(--paper);
  --popover: var(--paper);
  --secondary: light-dark(#f3ebd3, #222);
  --accent: light-dark(#f5edd5, #222);
  --muted: light-dark(#f5edd5, #222);
  --primary-text: var(--ink);
  --radius: 5px;
  --font-heading: "Iowan Old Style", "Palatino Linotype", Palatino, Georgia, "Liberation Serif", serif;
}

@media screen {
  .light { display: flow-root }
  .light, .shell { min-height: 100dvh; background: var(--desk) }
}

h1, h2, h3 { font-family: var(--font-heading) }
h1 { color: var(--ink); font-size: 2rem }
h2 { color: var(--ink); font-size: 1.35rem }

/* The binding */
.shell > header {
  --foreground: #fdf8e9;
  --muted-foreground: #d3dccf;
  --primary: var(--gilt);
  --primary-foreground: var(--cloth);
  --primary-text: var(--gilt);
  --ring: var(--gilt);
  --accent: #35574f;
  --muted: #35574f;
  --accent-foreground: #fdf8e9;
  background: var(--cloth);
  color: var(--foreground);
  border-bottom: 3px double var(--gilt);
}
.shell > header nav { background: var(--cloth) }
.brand { color: var(--gilt); font-family: var(--font-heading); font-size: 1.25rem; white-space: nowrap }
.shell > header nav a { position: relative }
.count {
  min-width: 1.2rem;
  padding-inline: 0.3rem;
  border-radius: 1rem;
  background: var(--gilt);
  color: var(--cloth);
  font: 700 0.75rem/1.2rem var(--font-sans);
  text-align: center;
}
@media (max-width: 48rem) { .count { position: absolute; top: 0.2rem; left: calc(50% + 0.6rem) } }
.account { display: flex; align-items: center; gap: 0.4rem; padding: 0.4rem }
@media (max-width: 66rem) { .account span { display: none } }
@media (48rem < width < 66rem) {
  .shell > header { padding-inline: 1rem }
  .shell > header nav svg { display: none }
}

/* Signing in */
.desk { display: grid; place-items: center; min-height: 100dvh; padding: 1rem }
.desk > .card { max-width: 28rem }
.book-cover {
  display: grid;
  gap: 2rem;
  width: min(100%, 28rem);
  padding: 3rem 2rem 2.5rem 3.25rem;
  border-radius: 4px 14px 14px 4px;
  background: linear-gradient(90deg, #162b27 1.1rem, #3a5d55 1.2rem, var(--cloth) 1.6rem);
  box-shadow: 4px 4px 0 var(--paper), 5px 5px 0 #b9ae93, 0 1.5rem 3rem #0004;
}
.bookplate { padding: 1.5rem 0.5rem; border: 3px double var(--gilt); text-align: center }
.bookplate :is(h1, p) { color: var(--gilt); font-family: var(--font-heading) }
.bookplate p { font-size: 1.1rem; font-style: italic }
.signed-out { visibility: hidden }
.sign-in-again { width: 30rem; margin-top: auto; max-height: 100dvh; border: 0; background: none; box-shadow: none }
.sign-in-again[open] { display: grid; gap: 1rem }
.sign-in-again > .row { order: -1 }
.sign-in-again::backdrop { background: var(--desk) }

/* A dialog hangs from the top, so that its buttons stay put when a message comes or goes. */
dialog { width: 32rem; margin-top: min(12vh, 6rem); max-height: 86dvh }

/* Fields that share a line */
.fields { display: grid; grid-template-columns: repeat(auto-fit, minmax(8rem, 1fr)); gap: 0.75rem }

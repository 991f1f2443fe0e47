@import "stet/look";

@palette { color: #8a4b22; gray: warm }

:root {
  --ink: #382719;
  --faded-ink: #6f5b47;
  --paper: #fffaf0;
  --cloth: #f1e4cb;
  --rule: #e0cfb0;
  --tin: #3a3330;
  --button-face: #f4e7cb;

  /* A remark has one of the first two behind it, and good news is written in the third. */
  --note: #f7ecd4;
  --warning-note: #fbe1d9;
  --good-news: #3f6b2a;

  /* Each verdict has one color for paper, and a lighter one for the dark trays. */
  --blue: #2563a0;
  --red: #b53c25;
  --tie: #84620f;
  --light-blue: #6fb1ea;
  --light-red: #f4805f;
  --light-tie: #fdeeb8;

  --font-heading: "Iowan Old Style", "Palatino Linotype", Palatino, Georgia, "Liberation Serif", serif;
  --font-hand: "Bradley Hand", "Segoe Print", var(--font-heading);
  --radius: 10px;
}

html {
  background:
    repeating-linear-gradient(0deg, #b98a4a0f 0 28px, transparent 28px 56px),
    repeating-linear-gradient(90deg, #b98a4a0f 0 28px, transparent 28px 56px),
    var(--cloth);
}

/* Whatever has one of these classes can use that verdict's or that ingredient's color. */
.blue { --tone: var(--blue); --light-tone: var(--light-blue); }
.red { --tone: var(--red); --light-tone: var(--light-red); }
.tie { --tone: var(--tie); --light-tone: var(--light-tie); }

.food-base { --food: #eadbb8; }
.food-rich { --food: #f6cf57; }
.food-sweet { --food: #cf9560; }
.food-fruit { --food: var(--fruit); }

.dish-crumble { --fruit: #a9c75a; }
.dish-cobbler { --fruit: #c07fb8; }
.dish-pudding { --fruit: #c9788a; }

h1, h2, h3 { margin: 0; font-family: var(--font-heading); letter-spacing: 0; }
h2 { font-size: 1.3rem; }
p { margin: 0; }

body { background: none; }

.page {
  display: grid;
  gap: 0.9rem;

  /* The chart is square, so a short window gets a narrower page. */
  max-width: clamp(64rem, 156vh, 84rem);
  margin-inline: auto;
  padding: 0.9rem 1.25rem 3rem;
  background: none;
  color: var(--ink);
}

.masthead {
  display: flex;
  flex-wrap: wrap;
  align-items: center;
  justify-content: space-between;
  gap: 0.5rem 1rem;
}

.masthead h1 { font-size: 1.9rem; font-style: italic; line-height: 1.1; }
.masthead p { margin: 0; color: var(--faded-ink); }

/* This fits between the title and the buttons, so that it doesn't push the kitchen off a laptop. */
.dropped {
  display: flex;
  flex: 1 1 18rem;
  align-items: center;
  gap: 0.75rem;
  padding-block: 0.3rem;
  border: 1px solid var(--tie);
}

.dropped p { flex: 1; color: var(--ink); }

main {
  display: grid;
  grid-template-columns: repeat(2, minmax(0, 1fr));
  gap: 1rem;
}

.panel {
  display: flex;
  flex-direction: column;
  gap: 0.6rem;
  min-width: 0;
  padding: 0.9rem 1.1rem;
  border: 1px solid var(--rule);
  border-radius: 16px;
  background: var(--paper);
  box-shadow: 0 6px 18px -10px #5b3a1659;
}

/* Words that change with the bowls must not move the chart. So their box is sized by an unseen copy
   of the longest that they can be, in whatever font and width, and they lie over it. */
[data-longest] { position: relative; }
[data-longest]::before { content: attr(data-longest); display: block; visibility: hidden; }
[data-longest] > * { position: absolute; inset: 0; height: fit-content; margin-block: auto; }

button:not(.primary, .plain) { background: var(--button-face); color: var(--ink); }
button:not(.primary, .plain):enabled:hover { background: #ecdab3; }
.masthead button:not(.primary, .plain) { background: var(--paper); }

/* A toast goes over the kitchen's wall, since anywhere else it would cover the title or a button. */
.toasts { --toasts-inset: 5.25rem auto auto 1rem; }

dialog { border-radius: 16px; background: var(--paper); color: var(--ink); }
dialog h2 { font-size: 1.5rem; }
dialog[role="alertdialog"] h2 { margin-bottom: 0.75rem; }

@media (max-width: 56rem) {
  .page { gap: 0.6rem; max-width: 40rem; padding: 0.6rem 0.5rem 3rem; }
  .masthead h1 { font-size: 1.6rem; }
  .panel { padding-inline: 0.7rem; }
  .toasts { --toasts-inset: 8.25rem auto auto 1rem; }
  main { grid-template-columns: minmax(0, 1fr); }
}

@media (max-width: 34rem) {
  .masthead hgroup p { font-size: 0.875rem; }
}

@media (prefers-reduced-motion: reduce) {
  *, ::before, ::after { animation: none !important; transition: none !important; }
}

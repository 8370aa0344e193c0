@import "stet/look";

/* The colors are those of a copper cent on ledger paper. */
@palette { color: #a8501f; gray: warm }

:root {
  --font-heading: "Iowan Old Style", "Palatino Linotype", Charter, Georgia, serif;
  --settled: light-dark(#26704c, #6cc79a);
  --settled-soft: light-dark(#a9cdb9, #35604a);
}

.brand { font-family: var(--font-heading) }
.account { color: inherit; text-decoration: none }

.coin {
  display: inline-grid;
  flex: none;
  place-items: center;
  width: 1.7em;
  height: 1.7em;
  border-radius: 50%;
  background: linear-gradient(140deg, #d98a52, #8f3f14);
  box-shadow: inset 0 0 0 0.1em #ffffff55;
  color: white;
  font-family: var(--font-heading);
  line-height: 1;
}

.with-aside { display: grid; grid-template-columns: minmax(0, 1fr) 19rem; gap: 2rem; align-items: start }

@media (max-width: 60rem) { .with-aside { grid-template-columns: minmax(0, 1fr) } }

/* The statement and the books, side by side */
.sides { display: grid; grid-template-columns: repeat(auto-fit, minmax(min(100%, 30rem), 1fr)); gap: 1rem; align-items: start }
.opening-warning { flex-basis: 100% }
.pane { min-width: 0 }
.pane-total strong { color: var(--foreground) }
.tick { margin-inline-start: 0.4rem; color: var(--settled) }
.pasted { min-height: 6rem; max-height: 9rem; font-family: ui-monospace, monospace; font-size: 0.85rem }
form.full-width { max-width: none }
.new-line { display: grid; grid-template-columns: 1fr 8.75rem 7rem auto; gap: 0.5rem; align-items: start; max-width: none }
.new-line input { width: 100%; min-width: 0 }
.new-line > button { margin-top: 1.6rem }
.new-line > .form-error { grid-column: 1 / -1 }

@media screen {
  .lines { max-height: 60vh }
  .verdicts { max-height: 80vh }
}

@media (max-width: 40rem) {
  .new-line { grid-template-columns: 8.75rem 1fr auto }
  .lines td.wrap { max-width: 13rem }
  .new-line > :first-child { grid-column: 1 / -1 }
}

/* Matches and rejections */
.verdicts .row-link { font-weight: 500; text-align: start }
.verdicts small { display: block; color: var(--muted-foreground) }
.verdicts td { padding-block: 0.5rem }
.corrections, .outstanding { --gap: 0.25rem; margin-top: 1rem }
[role=tablist] { border: 0; box-shadow: none }
[role=tabpanel] { margin-top: 0; padding-top: 0 }
dialog.roomy { width: 46rem }

@media print {
  main button:not(.row-link, th button), .shell > header > .row { display: none }

  /* Whatever people typed wraps anywhere, so that it can't push a column off the paper. */
  .verdicts td:first-child, .lines td.wrap, .closing li { overflow-wrap: anywhere }

  /* The seven columns fit on A4, and the first gets whatever room is left. */
  .verdicts table { font-size: 0.75rem }
  .verdicts :is(th, small, .signer .address) { font-size: inherit }
  .verdicts :is(th, td) { padding-inline: 0.25rem }
  .verdicts th { width: auto }
  .verdicts th svg { display: none }
  .verdicts td.wrap { min-width: 0 }
  .verdicts td:first-child { min-width: 6rem }
  .verdicts td:has(.signer) { width: 10rem; min-width: 4rem }

  /* A match's lines may fill several sheets. Its figures go on the first, and a button can't be split. */
  .verdicts tr { break-inside: avoid }
  .verdicts td { vertical-align: top }
  .verdicts .row-link { display: contents }
}

/* Signing in */
.lobby { max-width: 28rem; padding-top: 10vh }
.lobby .brand { display: flex; align-items: center; justify-content: center; gap: 0.6rem; color: inherit; font-size: 1.5rem; font-weight: 600; text-decoration: none }
.sign-in { width: 100%; max-width: 24rem; margin-inline: auto }
.signed-out { visibility: hidden }
.sign-in-again { width: 26rem; border: 0; background: none; box-shadow: none }
.sign-in-again[open] { display: grid; gap: 1rem }
.sign-in-again > .row { order: -1 }
.sign-in-again::backdrop { background: var(--background) }
fieldset[name=code] { display: contents }

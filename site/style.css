@import "stet/look";

@palette { color: #3d7338; gray: warm }

:root {
  --font-heading: "Iowan Old Style", "Palatino Linotype", Palatino, Georgia, serif;

  /* The charts' colors. Each chart's own rules are in the sheet beside its views. */
  --sowing: light-dark(#4c8a3f, #7cb86c);
  --starting: light-dark(#8a5fb0, #b592d6);
  --planting-out: light-dark(#1f7a85, #55b5c0);
  --picking: light-dark(#dd7d24, #eda04f);
  --season: light-dark(#fbf3dc, #363020);
  --frost: light-dark(#dfebf5, #1f2e3d);
  --ice: light-dark(#5d90bd, #6fa3d1);
}

/* The frame */
.brand { font-family: var(--font-heading); white-space: nowrap }
.account-name { max-width: 10rem; overflow: hidden; text-overflow: ellipsis }
.back-link { display: inline-flex; align-items: center; gap: .35em; color: var(--muted-foreground); text-decoration: none }
h1 { overflow-wrap: anywhere }
h1 .badge { font-family: var(--font-sans); font-size: .8rem; letter-spacing: 0; vertical-align: middle }
main > .stats { margin-block: 1.5rem }
.stats.wordy dd { font-size: clamp(1.1rem, 2.2vw, 1.5rem) }
.stats.wordy dd + dd { font-family: var(--font-heading); font-weight: 600; line-height: 1.15; color: inherit }
.stats.wordy .busy dd { font-size: 1rem; line-height: 1.4 }

@media (width < 66rem) { .account-name { display: none } }
@media (40rem < width < 56rem) { .shell > header nav svg { display: none } }
@media (width <= 40rem) { .toasts { --toasts-inset: auto 1rem 5rem auto } }
@media print { .screen-only, .back-link { display: none !important } }
@media screen { .print-only { display: none } }

/* Two cards side by side, such as a form and its preview */
.workbench {
  display: grid;
  grid-template-columns: repeat(auto-fit, minmax(min(24rem, 100%), 1fr));
  gap: 1.25rem;
  align-items: start;
  margin-block: 1.5rem;
}
.workbench > * { margin: 0 }

@media (width > 64rem) { .workbench.lopsided { grid-template-columns: 2fr 1fr } }

/* Accounts */
.doorway { max-width: 28rem; padding-top: 10vh }
.doorway > .brand {
  display: flex;
  align-items: center;
  justify-content: center;
  gap: .4em;
  margin-bottom: 1.5rem;
  font-size: 1.4rem;
  font-weight: 700;
  text-decoration: none;
}
.short-form { max-width: 28rem }
.sign-in { width: 100%; max-width: 24rem; margin-inline: auto }
.signed-out { visibility: hidden }
.sign-in-again { width: 26rem; border: 0; background: none; box-shadow: none }
.sign-in-again[open] { display: grid; gap: 1rem }
.sign-in-again > .row { order: -1 }
.sign-in-again::backdrop { background: var(--background) }
fieldset[name=code] { display: contents }
.badge.inviter { white-space: normal; overflow-wrap: anywhere }

/* Choosing a region */
.welcome { max-width: 44rem; padding-block: 1.5rem .5rem }
.welcome h1 { font-size: 2.4rem }
.welcome p { font-size: 1.1rem }
.covers { display: grid; grid-template-columns: repeat(auto-fill, minmax(min(20rem, 100%), 1fr)); gap: 1.25rem; padding: 0; list-style: none }
.cover { position: relative; display: grid; grid-template-rows: auto 1fr; gap: .6rem; margin: 0; overflow-wrap: anywhere }
.cover:hover { border-color: var(--primary) }
.cover > * { margin: 0 }
.cover h2 { font-family: var(--font-heading); font-size: 1.45rem }
.cover h2 a { color: inherit; text-decoration: none }
.cover h2 a::after { content: ""; position: absolute; inset: 0 }

/* Catalogs and gardens */
.note-row { display: flex; flex-wrap: wrap; align-items: center; gap: .5rem }
.note-row > form, .editors-note { flex: 1 1 24rem; min-width: 0; margin: 0 }
.editors-note { padding: .75rem 1rem; border: 0; border-radius: var(--radius); background: var(--season); color: inherit }
.editors-note p { font-family: var(--font-heading); font-size: 1.1em; white-space: pre-line; overflow-wrap: anywhere }
.filters input[type=search] { flex: 1 1 12rem; max-width: 20rem }
.filters select { width: auto }
.verdict { font-family: var(--font-heading); font-size: 1.3rem }
.verdict strong { white-space: nowrap }
.misfit { display: flex; align-items: center; justify-content: space-between; gap: 1rem }

/* The growers' forms */
fieldset.plain { display: grid; gap: 1rem; min-width: 0; margin: 0; padding: 0; border: 0 }
.field-pair { display: grid; grid-template-columns: repeat(auto-fit, minmax(min(13rem, 100%), 1fr)); gap: 1rem; align-items: start }
.crop-field { display: grid; gap: calc(var(--spacing) * 1.5) }
.frost-date > div { display: grid; grid-template-columns: 1fr 4.5rem; gap: .5rem }
.frost-date .field-error { grid-column: 1 / -1 }
.months { display: grid; grid-template-columns: repeat(auto-fill, minmax(4.2rem, 1fr)); gap: .5rem }
.months > :has(button) { grid-column: 1 / -1 }
.months > :has(button) input { max-width: 4.5rem }
.outcomes { padding: 0; list-style: none; overflow-wrap: anywhere }
.outcomes li { display: flex; flex-wrap: wrap; justify-content: space-between; gap: 0 1rem; margin: 0; padding-block: .45rem; border-top: 1px solid var(--border) }
.outcomes .ways { display: grid; gap: .15rem; justify-items: start; min-width: 12.5rem }

/* The editor's list of changes */
.changes { display: grid; grid-template-columns: repeat(auto-fill, minmax(min(19rem, 100%), 1fr)); gap: .75rem; padding: 0; list-style: none; overflow-wrap: anywhere }
.changes:empty { display: none }
.changes li, .changes p { margin: 0 }
.changes del { color: var(--muted-foreground) }
.changes ins { text-decoration: none }

/* What stops a release, and the note that one would take away */
.frost-problem, .last-note { display: grid; gap: .5rem }
.frost-problem > *, .last-note > * { margin: 0 }
.last-note blockquote { color: inherit; white-space: pre-line; overflow-wrap: anywhere }

@import "stet/look";

@palette { color: #d9591c; gray: cool }

:root {
  --gutter: 0.85rem;
  --margin: clamp(0.6rem, 1.5vw, 1.5rem);
  --font-size: 15px;
  --lasting-height: 0px;
  --late: light-dark(#c92a2a, #ff8080);
}

html, body { background: light-dark(#f1f0f6, #0e0d1c) }

.console > main {
  display: grid;
  grid-template-columns: minmax(0, 1fr) 26rem;
  align-items: start;
  gap: var(--gutter);
  max-width: 1760px;
  margin-inline: auto;
  padding: var(--gutter) var(--margin) 2rem;
}
.floor, .outlook { display: grid; grid-template-columns: minmax(0, 1fr); gap: var(--gutter) }

/* In one column, the finish comes first, and the warm-ups go before the boards. */
@media (max-width: 1200px) {
  .console > main { grid-template-columns: minmax(0, 1fr); align-items: stretch }
  .floor, .outlook { display: contents }
  .ticker, .finish { order: -1 }
  .boards { order: 1 }
}

.panel {
  min-width: 0;
  padding: 0.75rem 0.85rem;
  border: 1px solid var(--border);
  border-radius: 0.7rem;
  background: var(--card);
}
.panel h2 { margin: 0; font-size: 1rem }

/* Each pool has a color, and so does the knockout. */
.stage-0 { --stage: light-dark(#1f62c9, #7fb0ff) }
.stage-1 { --stage: light-dark(#12744a, #5fd0a0) }
.stage-2 { --stage: light-dark(#8a3fc0, #cf9dff) }
.stage-3 { --stage: light-dark(#0c6f80, #5fcde0) }
.stage-4 { --stage: light-dark(#b3440e, #ffa06b) }

.code {
  padding: 0.1em 0.4em;
  border-radius: 0.3em;
  background: color-mix(in srgb, var(--stage) 15%, transparent);
  color: var(--stage);
  font-size: 0.8rem;
  font-weight: 700;
}

.team { display: inline-flex; align-items: center; gap: 0.45em; white-space: nowrap }
.team.long { white-space: normal; overflow-wrap: anywhere; line-height: 1.15 }
.team i { flex: none; width: 0.65em; height: 0.65em; border-radius: 50% }

.panel-heading {
  display: flex;
  flex-wrap: wrap;
  align-items: baseline;
  justify-content: space-between;
  gap: 0 1rem;
}
.panel-heading small { color: var(--muted-foreground) }

/* A data table with short rows, which sits in a panel and so needs no frame. */
.compact { border: 0; background: none; font-size: 0.88rem; font-variant-numeric: tabular-nums }
.compact tr { --row-background: var(--card) }
.compact :is(th, td) { height: 1.95rem; padding: 0 0.25rem; white-space: nowrap }
@media (max-width: 480px) {
  .compact { font-size: 0.8rem }
  .compact :is(th, td) { padding-inline: 0.15rem }
  .compact td { white-space: normal }
  .warm-ups { padding-inline: 0.5rem }
}

.compact :is(.link, .versus) { white-space: normal; overflow-wrap: anywhere; text-align: start }
.compact .link { color: inherit; text-decoration: none }
.compact .link:hover { text-decoration: underline }
.shift { color: var(--primary-text); font-weight: 700 }
.earliest { display: block; font-size: 0.75rem; line-height: 1.1 }
.compact td:has(.earliest) { padding-block: 0.2rem }

.modal { width: min(31rem, 100vw - 1rem); max-width: none }
.modal.wide { width: min(54rem, 100vw - 1rem) }
.modal > header {
  display: flex;
  flex-wrap: nowrap;
  align-items: center;
  justify-content: space-between;
  gap: 1rem;
}
.modal > header h2 { margin: 0 }
.pairs {
  display: grid;
  grid-template-columns: repeat(2, minmax(0, 1fr));
  align-items: end;
  gap: 0.6rem;
}
.modal :is(h2, label, p, dd), .toasts, .confirm p, .summary .story { overflow-wrap: anywhere }
.modal > header button { flex: none }
.toasts { --toasts-inset: auto auto 1rem 1rem }
.toasts, .confirm p { white-space: pre-line }
.confirm p { max-height: max(55vh - var(--lasting-height), 3rem); overflow-y: auto }
.modal .matches { max-height: max(62vh - var(--lasting-height), 12rem) }

/* A lasting message, such as the message of calls, has the bottom of the window to itself. The page
   and its dialogs end above it, and short messages go on top. views/messages.stet measures it. The
   toasts widget marks one with data-kind=warning. */
html { scroll-padding-bottom: var(--lasting-height) }
body { padding-bottom: var(--lasting-height) }
@media screen {
  dialog {
    bottom: var(--lasting-height);
    /* With no lasting message up, it keeps the browser's own margin. */
    max-height: calc(100% - max(var(--lasting-height) + 1rem, 38px));
  }
}
.toasts:has([data-kind=warning]) {
  --toasts-inset: auto auto 0 1rem;
  display: flex;
  flex-direction: column;
  justify-content: end;
}
.toast { flex: none }
.toast[data-kind=warning] {
  order: 1;
  align-items: start;
  width: 100vw;
  max-height: 33dvh;
  margin: 0 0 0 -1rem;
  padding-inline: var(--margin);
  border-radius: 0;
  overflow-y: auto;
  overscroll-behavior: contain;
}
.toast[data-kind=warning] > span { align-self: safe center }
.toast[data-kind=warning] > :not(span) { position: sticky; top: 0 }
.scroll-hint:not([hidden]) { display: grid; justify-items: center; font-weight: 700 }

/* On a phone it takes little room, and its × does for "Got it", unless a key goes to that. */
@media (max-width: 480px), (max-height: 480px), (pointer: coarse) {
  .toast kbd { display: none }
}
@media (max-width: 480px), (max-height: 480px) {
  .toast[data-kind=warning] { font-size: 0.875rem; line-height: 1.3 }
  .toast [aria-keyshortcuts]:not(:focus) { position: absolute; scale: 0 }
}

@media (min-width: 800px) {
  .compact.roomy td { height: 2.4rem }
}

/* A list of matches. On a phone its rows become cards, whose cells are as tall as their label and
   words. A state may name a team, so there it has a line to itself. */
.matches td { white-space: normal }
.matches td.state { overflow-wrap: anywhere }
@media (width < 800px) {
  .matches td { height: auto }
  .matches td.state { flex-basis: 100%; order: 1 }
}

.boards { padding-top: 0.2rem; container-type: inline-size }
.boards [role=tabpanel] { margin: 0; padding-top: 0.4rem }
.footnote { margin: 0.5rem 0 0; font-size: 0.8rem; color: var(--muted-foreground) }

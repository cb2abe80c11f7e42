.panel { display: grid; grid-template-columns: minmax(0, 1fr); gap: 0.85rem; padding: 1.25rem; }
h2 { font-size: 1.35rem; }
h3 { margin-bottom: -0.4rem; font: 600 0.92rem var(--font-sans); }
.time { display: grid; grid-template-columns: repeat(2, minmax(0, 1fr)); gap: 0.75rem; }
.time label { font-size: 0.87rem; }

/* The padding is half of the slider's thumb, so that the thumb stops between two bars. */
.chart { display: flex; align-items: end; gap: 2px; height: 5.5rem; padding: 0 8px; print-color-adjust: exact; }
.chart.dense { gap: 0; }
.column { flex: 1; border-radius: 2px 2px 0 0; background: var(--unreachable-tint); }
.column.counted { background: var(--planned); }
.column[data-outcome="passed"] { background: var(--accepted); }
.column[data-outcome="failed"] { background: var(--rejected); }
input[type="range"] { display: block; width: 100%; margin: 0; }
.under-slider { display: flex; flex-wrap: wrap; justify-content: space-between; align-items: center; gap: 0 1rem; font-size: 0.87rem; }
.under-slider label { font-size: inherit; }

.headline { font: 1.15rem var(--font-heading); }
.headline strong { font-size: 2.1rem; color: var(--primary-text); }

.left { display: flex; justify-content: space-between; gap: 0.75rem; margin: 0; }
.left div { display: flex; flex-direction: column-reverse; justify-content: start; gap: 0; }
.left dt { margin: 0; font-size: 0.8rem; font-weight: 400; color: var(--muted-foreground); }
.left dd { margin: 0; font-size: 1.2rem; font-weight: 700; color: var(--foreground); }
.left small { font-size: 0.8rem; font-weight: 400; }

.untested { margin: 0; padding: 0; list-style: none; font-size: 0.87rem; }
.untested li { display: flex; justify-content: space-between; gap: 0.75rem; margin: 0; padding: 0.28rem 0; border-top: 1px solid var(--border); overflow-wrap: anywhere; }
.untested small { flex: none; color: var(--muted-foreground); }
.invalid { color: var(--rejected); }

@media screen and (min-width: 961px) {
  .panel { position: sticky; top: 4.75rem; max-height: calc(100dvh - 5.75rem); overflow-y: auto; }
}

@media print {
  .time, input, input[type="range"], button, .under-slider .unticked { display: none; }
  .panel { break-inside: avoid; }
}

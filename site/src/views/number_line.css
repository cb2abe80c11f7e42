.line { display: flex; flex-wrap: wrap; gap: 3px; margin: 0; padding: 0; list-style: none; }
li { display: grid; flex: 1 1 4.2rem; grid-template-rows: 1fr 2.1rem; margin: 0; color: var(--tone); }

.band {
  display: grid;
  align-content: center;
  min-height: 4rem;
  padding: 0.5rem 0.25rem;
  border-bottom: 3px solid var(--tone);
  border-radius: 6px 6px 0 0;
  background: var(--tint);
  text-align: center;
  font-size: 0.87rem;
  line-height: 1.25;
}

.band small { max-width: 12rem; margin: 0 auto; color: inherit; overflow-wrap: break-word; }

[data-verdict="gap"] .band {
  border-bottom-style: dashed;
  background: repeating-linear-gradient(135deg, var(--tint) 0 6px, transparent 6px 12px);
}

.asked .band { outline: 2px solid var(--tone); }

.pins { display: flex; justify-content: center; padding: 0 3px; gap: 0.4rem; font-size: 0.8rem; font-weight: 700; font-variant-numeric: tabular-nums; }
.pin { position: relative; padding-top: 0.6rem; }
.pin.low { margin-right: auto; }
.pin.high { margin-left: auto; }

.pin::before {
  content: "";
  position: absolute;
  top: -7px;
  left: calc(50% - 5.5px);
  width: 11px;
  height: 11px;
  border-radius: 50%;
  background: var(--tone);
}

.pin.low:not(.high)::before { left: 0; }
.pin.high:not(.low)::before { left: calc(100% - 11px); }

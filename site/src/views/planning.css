.plans { display: grid; grid-template-columns: repeat(3, 1fr); gap: 0.6rem }

.plan {
  position: relative;
  display: grid;
  grid-template: auto 1fr auto / 1fr;
  align-items: start;
  gap: 0.4rem;
  width: auto;
  padding: 0.85rem;
  border: 2px solid var(--edge);
  border-radius: 12px;
  background: var(--well);
  font-weight: 400;
  cursor: pointer;
  transition: border-color 0.15s, background 0.15s;
}

.plan:hover { border-color: var(--bright-edge) }
.plan:has(:checked) { border-color: var(--lemming); background: #2b2a2f }
.plan:has(:disabled) { opacity: 0.5; cursor: not-allowed }
.plan input { position: absolute; top: 0.95rem; right: 0.85rem; margin: 0 }
.plan strong { display: flex; align-items: center; gap: 0.45rem; font-size: 1.1rem }
.plan span { color: var(--faint); line-height: 1.35 }
b { color: var(--lemming); font-variant-numeric: tabular-nums }

.details { display: grid; align-items: center; min-height: 2.75rem; color: var(--faint); text-align: center }
.leavers { display: grid; grid-template-columns: 6rem auto minmax(0, 1fr) auto 6rem; align-items: center; gap: 0.5rem }
.leavers input { width: 100% }

@media (max-width: 37.5em) { /* phone, up to 600px */
  .plans { grid-template-columns: 1fr; gap: 0.4rem }
  .plan { gap: 0.1rem; padding: 0.5rem 0.75rem; font-size: 0.8rem }
  .plan strong { font-size: 1rem }
  .leavers { grid-template-columns: 3.3rem auto minmax(0, 1fr) auto 3.3rem; gap: 0.3rem; line-height: 1.15 }
}

@media (width < 20em) { /* large font on a phone */
  .plan strong { padding-right: 1.2rem }
  .leavers { grid-template-columns: auto minmax(0, 1fr) auto }
  .leavers b { grid-column: 1 / -1 }
}

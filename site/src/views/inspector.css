.inspector { display: flex; flex-wrap: wrap; align-items: start; gap: 8px 20px; padding: 0 4px; font-size: 0.83rem }
.readout { display: grid; flex: 1 1 20rem; align-content: start; min-height: 3lh }

.legend { display: grid; grid-template-columns: auto auto; gap: 4px 18px; margin: 0; padding: 0; list-style: none }
li { display: flex; align-items: center; gap: 7px; margin: 0 }

.key-hazard, .key-drip { width: 7px; height: 11px; border-radius: 50%; background: var(--hazard) }
.key-drip { background: var(--water); scale: 0.6 }
.key-tray { width: 23px; height: 10px; border: solid var(--tray); border-width: 0 3px 5px; border-radius: 0 0 4px 4px }

.key-wire {
  width: 23px;
  height: 6px;
  border-bottom: 2px solid var(--steel);
  background: repeating-linear-gradient(90deg, var(--steel) 0 2px, transparent 2px 7px);
}

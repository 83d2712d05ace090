.space {
  position: relative;
  display: grid;
  grid-template: calc(var(--headroom) * var(--inch)) 6px 17px / minmax(0, 1fr);
  gap: 0;
  align-items: stretch;
  min-height: 0;
  padding: 0 1px;
  border: 0;
  border-radius: 4px;
  background: none;
  user-select: none;
}

/* What's pointed at or held makes no difference on paper. */
@media screen {
  .space { transition: opacity 0.15s }
  .dimmed { opacity: 0.35 }
  .space:hover, .space:focus-visible, .lit { z-index: 2; outline: 2px solid var(--foreground); outline-offset: -1px }
  .held { z-index: 2; outline: 2px dashed var(--foreground); outline-offset: -1px }
  .held .bin { translate: 0 -6px; rotate: -4deg; box-shadow: 0 6px 10px #0004 }
  .safe { z-index: 1; outline: 2px solid var(--success-mark); outline-offset: -2px }
}

.dragged { position: fixed; z-index: 10; width: 72px; translate: -45% -70%; rotate: -4deg; filter: drop-shadow(0 6px 6px #0005); pointer-events: none }

.room {
  display: flex;
  flex-direction: column;
  justify-content: end;
  align-items: center;
  background: color-mix(in srgb, var(--tenant, transparent) 20%, transparent);
}

/* A wire shelf is a row of rods, and a tray is a solid pan with a lip at each end. */
.deck {
  border-bottom: 2px solid var(--steel);
  background: repeating-linear-gradient(90deg, var(--steel) 0 2px, transparent 2px 7px);
}

.deck.tray {
  z-index: 1;
  margin-top: -9px;
  border: solid var(--tray);
  border-width: 0 3px 7px;
  border-radius: 0 0 5px 5px;
  background: none;
}

.edge { position: relative; display: flex; align-items: start }

.tag {
  max-width: 100%;
  padding: 0 5px;
  overflow: hidden;
  border-radius: 0 0 4px 4px;
  background: var(--tenant);
  color: white;
  font-size: 10.5px;
  font-weight: 600;
  line-height: 14px;
  text-overflow: ellipsis;
  white-space: nowrap;
}

.vacant .tag { color: var(--muted-foreground); font-weight: 400 }

.bin {
  position: relative;
  display: flex;
  flex: none;
  flex-direction: column;
  justify-content: center;
  align-items: center;
  gap: 1px;
  width: calc(100% - 12px);
  height: calc(min(var(--inches), var(--headroom)) * var(--inch));
  border: 1px solid color-mix(in srgb, var(--food) 55%, var(--card));
  border-top: 0;
  border-radius: 0 0 8px 8px;
  padding-top: 4px;
  background: color-mix(in srgb, var(--food) 9%, var(--card));
  font-size: 10px;
  font-weight: 600;
  line-height: 1;
}

/* The lid. */
.bin::before {
  content: "";
  position: absolute;
  inset: 0 -3px auto;
  height: 5px;
  border-radius: 2px;
  background: var(--food);
}

.bin :global(svg) { flex: none; width: 18px; height: 18px }
.bin[data-size=pan] { flex-direction: row; gap: 2px; width: calc(100% - 8px) }
.bin[data-size=pan] :global(svg) { flex: 0 1 13px; min-width: 0 }
.bin[data-size=bucket] { gap: 4px; width: calc(100% - 16px); border-radius: 0 0 14px 14px / 0 0 40px 40px }

.warning-tape {
  position: absolute;
  inset: 0 -5px auto;
  padding: 2px 0;
  border-radius: 2px;
  background: #fbbf24;
  color: #422006;
  text-align: center;
}

.too-tall { padding-top: 14px }
.too-tall :global(svg) { display: none }
.endangered .bin { box-shadow: 0 0 0 2px var(--hazard), 0 0 14px 2px color-mix(in srgb, var(--hazard) 55%, transparent) }

/* Drips run down the right of a column, away from the tags. */
.drips {
  --drop: var(--water);
  --drop-size: 1.3px 2.2px;
  --large-drop: 3px 4.6px;
  position: relative;
  z-index: 1;
  width: 10px;
  background: radial-gradient(var(--drop-size), var(--drop) 85%, transparent) top / 10px 11.5px;
}

.room .drips { flex: 1; align-self: end; margin-right: 7px }
.edge .drips { position: absolute; inset: -6px 7px 0 auto }
.drips.hazard { --drop: var(--hazard); --drop-size: var(--large-drop) }
@media screen { .drips:is(.hazard, .followed) { --drop-size: var(--large-drop); animation: fall 0.5s linear infinite } }

.endangered .room .drips::after {
  content: "!";
  position: absolute;
  inset: auto -4px -10px;
  border-radius: 50%;
  background: var(--hazard);
  color: white;
  font-size: 12px;
  font-weight: 800;
  line-height: 18px;
  text-align: center;
}

@keyframes fall { to { background-position-y: 11.5px } }
@media (prefers-reduced-motion) { .space .drips { animation: none } }

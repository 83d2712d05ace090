.toolbox { display: grid; gap: 6px; font-size: 0.82rem }
.line { display: flex; flex-wrap: wrap; justify-content: space-between; gap: 6px 20px; min-width: 0 }
.choices { display: flex; align-items: start; min-width: 0 }
.caption { flex: none; width: 52px; color: var(--muted-foreground); font-weight: 600; line-height: 30px }
.buttons { display: flex; flex-wrap: wrap; align-items: center; gap: 5px; min-height: 30px }

button { flex: none; gap: 6px; height: 30px; min-height: 0; padding: 0 10px; font-size: inherit }
.tool[aria-pressed=true] { border-color: var(--primary); background: var(--primary); color: var(--primary-foreground) }
.paint { border-radius: 15px }
.paint[aria-pressed=true] { border-color: var(--ring); background: var(--selected); box-shadow: inset 0 0 0 1px var(--ring) }
.is-idle .paint[aria-pressed=true] { border-color: var(--input); background: var(--secondary); color: inherit; box-shadow: none }

@media (max-width: 640px) {
  .caption { line-height: 36px }
  button { gap: 4px; height: 36px; padding-inline: 7px }
}

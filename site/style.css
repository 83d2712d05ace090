@import "stet/look";

@palette { color: #0e7490; gray: cool }

:root {
  --frost: light-dark(#e6f3f9, #12232d);
  --floor: light-dark(#d3dde4, #2a353e);
  --steel: light-dark(#8d9ba8, #6c7b89);
  --tray: light-dark(#2c3a48, #d3dde6);
  --water: light-dark(#3e97cf, #5cb4ea);
  --hazard: light-dark(#dc2626, #f04c4c);
  print-color-adjust: exact;
}

/* Each tenant's color is dark enough for white text. */
[data-tenant="0"] { --tenant: #7c3aed }
[data-tenant="1"] { --tenant: #c2570c }
[data-tenant="2"] { --tenant: #15803d }
[data-tenant="3"] { --tenant: #1d63d8 }
[data-tenant="4"] { --tenant: #6b4f3f }
[data-tenant="5"] { --tenant: #cf2a7c }
[data-tenant="6"] { --tenant: #0b7f8c }
[data-tenant="7"] { --tenant: #857500 }
[data-tenant="8"] { --tenant: #3b3f9e }
[data-tenant="9"] { --tenant: #8f1d3a }
[data-tenant="10"] { --tenant: #556575 }
[data-tenant="11"] { --tenant: #a21caf }
[data-tenant="12"] { --tenant: #737373 }

[data-food=ready] { --food: light-dark(#64748b, #a8b5c6) }
[data-food=produce] { --food: light-dark(#2f9e44, #5bc970) }
[data-food=seafood] { --food: light-dark(#1c7ed6, #5aaef5) }
[data-food=whole_cuts] { --food: light-dark(#a61e4d, #ee6f9a) }
[data-food=eggs] { --food: light-dark(#9c6ade, #bb97ee) }
[data-food=ground_meat] { --food: light-dark(#a0522d, #d98f68) }
[data-food=poultry] { --food: light-dark(#cf9100, #f2c037) }

.food-icon { flex: none; color: var(--food) }
.tenant-dot { display: inline-block; flex: none; width: 12px; height: 12px; border: 2px solid var(--steel); border-radius: 50% }
.tenant-dot[data-tenant] { border: 0; background: var(--tenant) }

.named { display: flex; align-items: center; gap: 8px; font-weight: 600 }

/* A value between the buttons that lower and raise it. */
.stepper { display: flex; align-items: center; border-radius: var(--radius); background: var(--secondary) }
.stepper span { min-width: 4.75rem; text-align: center }

/* A screen that's read from top to bottom. */
.sheet { display: grid; grid-template-columns: minmax(0, 1fr); gap: 20px; max-width: 1040px; margin: 8px auto 0 }
.sheet > header { display: flex; flex-wrap: wrap; align-items: end; gap: 12px }
.sheet > header hgroup { flex: 1 1 16rem }
.sheet > header h2 { font-size: 1.4rem }

@media print {
  :root { --background: white }
  :focus-visible { outline: 0 }
  .screen-only { display: none !important }
}

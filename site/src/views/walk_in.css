.walk-in {
  --inch: 4.7px;
  display: flex;
  flex-wrap: wrap;
  justify-content: safe center;
  align-items: end;
  gap: 24px 10px;
  padding: 14px 14px 10px 6px;
  overflow-x: auto;
  border: 1px solid var(--border);
  border-radius: 12px;
  background:
    linear-gradient(to top, var(--floor) 16px, transparent 16px),
    linear-gradient(var(--frost), var(--card));
}

.rack {
  flex: var(--columns) 0 calc(var(--columns) * 66px + 34px);
  min-width: 0;
  max-width: calc(var(--columns) * 104px + 34px);
  padding-left: 26px;
  break-inside: avoid;
}

h2 { margin: 0; overflow: hidden; font-size: 0.85rem; text-overflow: ellipsis; white-space: nowrap }

h2 b {
  display: inline-block;
  width: 22px;
  margin-right: 7px;
  border-radius: 5px;
  background: var(--foreground);
  color: var(--background);
  line-height: 22px;
  text-align: center;
}

/* The side borders are the rack's posts. */
.frame { padding: 2px 0 6px; border-inline: 4px solid var(--steel); border-radius: 3px }
.shelf { position: relative; display: grid; grid-template-columns: repeat(var(--columns), minmax(0, 1fr)) }

.column-numbers, .shelf-name { color: var(--muted-foreground); font-size: 11px; text-align: center }
.shelf-name { position: absolute; bottom: 20px; left: -29px; display: grid; width: 24px; font-weight: 600; line-height: 1.2 }
.shelf-name small { font-size: 10px; font-weight: 400 }

/* On a small screen the racks scroll sideways, so that the tools and the checks stay close by. */
@media screen and (max-width: 1000px) { .walk-in { flex-wrap: nowrap } }

@media print { .walk-in { padding: 0; overflow: visible; border: 0; background: none } }

@media (min-width: 1500px) and (min-height: 900px) { .walk-in { --inch: 6px } }

.matrix { width: fit-content; max-width: 100%; overflow: auto; border: 1px solid var(--border); border-radius: var(--radius) }
@media screen { .matrix { max-height: calc(100dvh - var(--look-bars) - 2rem) } }

table { display: table; width: auto; margin: 0; overflow: visible; border-collapse: separate; border-spacing: 0; font-size: 0.78rem }
th, td { padding: 0; border: 0; vertical-align: middle }
th { position: sticky; background: var(--card); color: var(--foreground); font-size: inherit; font-weight: 400 }
th span { display: block; max-inline-size: min(14rem, 34vw); padding-inline: 0.5rem; overflow: hidden; text-overflow: ellipsis; white-space: nowrap }

thead th { top: 0; z-index: 1; vertical-align: bottom }
thead th span { max-inline-size: 12rem; margin: 0 auto; writing-mode: vertical-rl; rotate: 180deg }
thead td { position: sticky; top: 0; left: 0; z-index: 2; background: var(--card) }

tbody th { left: 0; text-align: end }
tbody td { min-width: 2rem; height: 30px; border: solid var(--card); border-width: 1px 0 0 1px; text-align: center; cursor: default }
tbody td:hover { outline: 2px solid var(--foreground); outline-offset: -2px }
tbody tr:hover th { background: var(--selected) }
tbody td.starts, th.starts { border-left: 1px solid var(--input) }
tr.starts > * { border-top: 1px solid var(--input) }

/* The shades skip the middle tones, on which neither dark nor light figures can be read. */
.matrix, .legend { --heat: light-dark(#1c437c, #a9c8f7) }
.tested { background-color: color-mix(in oklab, var(--heat) calc(var(--share) * 0.8), var(--card)) }
.tested.strong { background-color: color-mix(in oklab, var(--heat) calc(var(--share) * 0.7 + 30%), var(--card)); color: var(--card) }
.untested { background: repeating-linear-gradient(135deg, var(--warning-soft) 0 4px, color-mix(in oklab, var(--warning-mark) 35%, var(--card)) 4px 6px) }
.never { color: var(--muted-foreground) }
.thin { background-image: linear-gradient(225deg, var(--warning-mark) 4px, transparent 0) }
.same { background: var(--accent) }

.legend { display: flex; flex-wrap: wrap; gap: 0.5rem 1.25rem; font-size: 0.85rem }
.legend > div { display: flex; align-items: center; gap: 0.5rem }
.ramp { width: 6rem; height: 0.75rem; border: 1px solid var(--border); background: linear-gradient(to right, var(--card), var(--heat)) }
.swatch { width: 1.5rem; height: 1.4rem; border: 1px solid var(--border); text-align: center }

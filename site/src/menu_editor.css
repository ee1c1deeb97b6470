.menu-top { display: flex; flex-wrap: wrap; align-items: center; justify-content: space-between; gap: 1rem 3rem }
.menu-top > p { flex: 1 1 20rem; margin: 0 }
.regroup { display: flex; align-items: center; gap: 1rem }
.regroup label { min-width: 14.5rem }

.piles { grid-template-columns: repeat(auto-fill, minmax(min(20rem, 100%), 1fr)); outline: none }
h2 { font: 700 1.35rem / 1.2 var(--font-heading) }
.suggestions { display: flex; align-items: center; justify-content: space-between; margin-top: -0.4rem }
.placed-card { display: grid; flex: 1; gap: 0.15rem; line-height: 1.3; overflow-wrap: anywhere }
.fit { font-variant-numeric: tabular-nums }

.name-tools { min-height: 2.5rem }
.merge label { display: flex; align-items: center; gap: 0.75rem; min-width: 0; white-space: nowrap }
.merge select { width: 12rem; min-width: 0 }
.name { display: flex; align-items: center; gap: 0.75rem; font-weight: 400; text-align: start; overflow-wrap: anywhere }
.name input { flex: none; margin: 0 }
.name-buttons { flex-wrap: nowrap; justify-content: end; gap: 0.5rem }
.struck { color: var(--muted-foreground); text-decoration: line-through }

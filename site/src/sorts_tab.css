.listed-piles { display: grid; grid-template-columns: repeat(auto-fill, minmax(min(13rem, 100%), 1fr)); gap: 0.5rem 1.5rem; margin: 0.4rem 0; text-align: start; overflow-wrap: anywhere }
.listed-piles dt { color: var(--foreground); font-weight: 600 }
.listed-piles dd { margin: 0 }
.listed-aside { margin: 0.4rem 0; text-align: start; overflow-wrap: anywhere }
.left-out dt { color: var(--muted-foreground); font-weight: 400 }

.threshold { display: flex; flex-flow: row wrap; align-items: center; gap: 0.75rem; max-width: none }
.threshold label { display: flex; align-items: center; gap: 0.75rem }
.threshold input { width: 5rem }

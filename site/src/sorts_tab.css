.listed-piles { display: grid; grid-template-columns: repeat(auto-fill, minmax(min(15rem, 100%), 1fr)); gap: 0.5rem 1.5rem; margin: 0; text-align: start; overflow-wrap: anywhere }
.listed-piles dt { color: var(--foreground); font-weight: 600 }
.listed-piles dd { margin: 0 }

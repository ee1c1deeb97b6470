.card-face { display: grid; flex: 1; gap: 0.15rem; min-width: 0; line-height: 1.3; overflow-wrap: anywhere }

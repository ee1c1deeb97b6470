h2 { flex: 1; margin: 0; overflow-wrap: anywhere }
.choice { width: 100%; justify-content: start; text-align: start; white-space: normal; overflow-wrap: anywhere }

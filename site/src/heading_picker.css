h2 { flex: 1; margin: 0; overflow-wrap: anywhere }
.choice { width: 100%; min-height: 2rem; justify-content: start; text-align: start; white-space: normal; overflow-wrap: anywhere }

/* A phone needs the room to keep the page numbers on one line. */
@media (max-width: 30rem) { .picker { width: 100%; max-width: calc(100vw - 1rem); padding-inline: 1rem } }

.instructions { white-space: pre-line; overflow-wrap: anywhere }

.steps { display: grid; gap: 1.25rem; padding: 1.5rem; border-radius: 12px; background: var(--desk); list-style: none }
.steps li { position: relative; padding-inline-start: 3rem; counter-increment: step }
.steps b { display: block }
.steps li::before {
  content: counter(step);
  position: absolute;
  inset-inline-start: 0;
  width: 2rem;
  border-radius: 50%;
  background: var(--primary);
  color: var(--primary-foreground);
  line-height: 2rem;
  text-align: center;
}

.who-sees { display: grid; gap: 0.5rem }
.who-sees > * { margin: 0 }

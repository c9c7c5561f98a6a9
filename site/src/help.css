.help { width: min(36rem, 94vw) }
h2 { font-size: 1.5rem; outline: none }
ul { display: grid; gap: 6px; margin: 12px 0; padding-inline-start: 1.2rem }
b { color: var(--lamp) }
h3 { margin-top: 14px }

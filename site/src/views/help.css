.help { width: min(36rem, 100vw - 2rem) }

h2 {
  margin-bottom: 0.5rem;
  outline: none;
}

ol {
  display: grid;
  gap: 0.5rem;
  margin-block: 0.75rem;
  padding-left: 1.25rem;
}

li::marker, strong { color: var(--amber) }

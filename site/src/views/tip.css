.tip {
  display: grid;
  grid-template-columns: auto 1fr;
  align-items: center;
  gap: 0.4rem;
  min-height: 2.4em;
  margin-top: 0.25rem;
  color: var(--amber);
  font-size: 0.85rem;
  line-height: 1.2;
}

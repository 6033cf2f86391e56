section {
  display: grid;
  align-content: start;
  gap: 0.6rem;
  padding-top: 0.4rem;
}

header {
  display: flex;
  flex-wrap: wrap;
  align-items: baseline;
  gap: 0 0.75rem;
}

header p { font-size: 0.85rem }

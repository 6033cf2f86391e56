fieldset, .levels {
  display: flex;
  align-items: center;
  gap: 0.3rem;
}

fieldset {
  flex-flow: row wrap;
  min-width: 0;
  margin: 0;
  padding: 0;
  border: 0;
}

select {
  flex: 1 1 6.5rem;
  min-width: 0;
  min-height: 2rem;
  padding-block: 0;
  padding-inline: 0.35rem 1.1rem;
  background-position: right 0.7rem center, right calc(0.7rem - 5px) center;
  font-size: 0.85rem;
}

.levels {
  flex: 1 1 19rem;
  min-width: 0;
}

.levels select { flex-basis: 0 }

.levels button { padding-inline: 0.4rem }

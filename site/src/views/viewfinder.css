.viewfinder { width: min(24rem, 100vw - 2rem) }

.photo {
  width: min(100%, 45vh);
  margin: 0.75rem auto;
  padding: 8px;
}

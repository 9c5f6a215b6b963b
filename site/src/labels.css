.labels { display: grid; grid-template-columns: repeat(auto-fill, minmax(min(19rem, 100%), 1fr)); margin: 0; padding: 0 }

/* Neighbors share a line to cut along. */
.labels li {
  display: flex;
  align-items: start;
  gap: .85rem;
  margin: 0 -1px -1px 0;
  padding: 1rem;
  border: 1px solid var(--input);
  background: var(--card);
  font-size: .85rem;
  break-inside: avoid;
}
.labels p { margin: .15rem 0 0 }

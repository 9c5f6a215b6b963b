.welcome {
  display: grid;
  grid-template-columns: repeat(auto-fit, minmax(min(20rem, 100%), 1fr));
  gap: 2rem 4rem;
  align-items: center;
  align-content: center;
  max-width: 64rem;
  min-height: 100dvh;
  margin-inline: auto;
  padding: 1.5rem;
}
h1 { font-size: clamp(2.1rem, 6vw, 3.4rem); color: var(--primary-text) }
.lead { font-size: 1.25rem }
.trade { display: flex; align-items: center; gap: 1.25rem }
.trade > div { flex: 1; display: grid; grid-template-columns: repeat(3, 1fr); gap: .5rem; --tub-width: 100% }

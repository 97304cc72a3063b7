.tonight {
  display: flex;
  flex-wrap: wrap;
  align-items: end;
  justify-content: center;
  padding-inline: clamp(1.25rem, 4vw, 2.5rem);
  border-radius: calc(var(--radius) * 2);
  background: var(--dusk);
  color: white;
}
.words { display: grid; flex: 1 1 20rem; justify-items: start; gap: .75rem; padding-block: clamp(1.25rem, 4vw, 2.25rem) }
.words > :global(*) { margin: 0 }
.words :global(.where), .words :global(.moved) { color: var(--sun); font-weight: 550 }
.words :global(.news) { font-size: 1.05rem }
.words :global(h1) { font-size: 1.35rem; font-weight: 500 }
.words :global(time), .words :global(.greeting) { display: block; font-size: clamp(2.75rem, 9vw, 4.25rem); font-weight: 600; line-height: 1.1 }
svg { display: block; width: clamp(13rem, 32vw, 24rem); height: auto }
.sun { fill: var(--sun) }
text { fill: #3a2400; text-anchor: middle }

.basket { display: grid; gap: 0.5rem; margin-top: 0.5rem }
.basket > button, .basket > .notice { min-height: 2.5rem }
svg { width: 100%; max-height: 6rem }

.sleeper, .wicker { stroke: var(--ink); stroke-width: 2; stroke-linejoin: round }
.sleeper { fill: #a9cfc6; animation: wriggle 2.6s ease-in-out infinite }
.wicker { fill: #dbab6b }
.weave { stroke: #b17d3f; stroke-width: 3.5; stroke-linecap: round; stroke-dasharray: 10 9 }

ul { display: grid; margin: 0; padding: 0; list-style: none }
h3 { margin: 0; font-size: 1rem }
.new-look { display: inline-block; margin-left: 0.4rem; color: #94690a; font-size: 0.7rem }
.kitten :global(.best-mate) { margin-bottom: 0.25rem }
.coat { margin: 0 0 0.2rem; font-size: 0.8rem; color: var(--muted-foreground) }

.kitten {
  display: grid;
  grid-template-columns: 5.2rem 1fr 6.6rem;
  align-items: center;
  gap: 0.4rem;
  margin: 0;
  padding: 0.25rem 0;
  border-top: 1px solid var(--wash);
}
.picture { margin: -1.1rem -0.4rem 0; animation: arrive 0.5s ease-out }

.revelation {
  grid-column: 1 / -1;
  display: flex;
  align-items: center;
  justify-content: space-between;
  gap: 0.5rem;
  padding: 0.25rem 0.6rem;
  border-radius: 8px;
  background: color-mix(in srgb, var(--gene) 13%, white);
  color: var(--gene);
  font-size: 0.76rem;
  animation: arrive 0.5s ease-out;
}
.revelation span { flex: none; font-size: 0.7rem; text-decoration: underline }

/* A tortoiseshell's patches spread over her as she arrives. */
.picture :global(.patches) { animation: spread 1.6s ease-out }

@keyframes wriggle { 30% { rotate: 5deg } 70% { rotate: -5deg } }
@keyframes arrive { from { scale: 0.3; opacity: 0 } 70% { scale: 1.12 } }
@keyframes spread { from { clip-path: circle(0%) } to { clip-path: circle(75%) } }

@media (prefers-reduced-motion: reduce) {
  .sleeper, .picture, .picture :global(.patches) { animation: none }
}

/* A page scrolls by whole pixels, so without this a sliver of it may stay off the screen. */
#meet { scroll-margin-block: 0.5rem }

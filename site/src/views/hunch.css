.hunch { display: flex; align-items: center; gap: 0.6rem; margin-top: 0.3rem; color: var(--water); font-size: 0.95rem; line-height: 1.3 }
.hunch :global(.portrait) { flex: none; width: 2.5rem }
.ask { margin-block: 0.35rem 0.25rem; font-size: 0.9rem }

/* Only the answers scroll, so the face in question stays in view. */
.who { --face: max(72px, 4.5rem); display: flex; flex-direction: column; gap: 0; width: min(46rem, 100vw - 1.5rem); max-width: none; max-height: calc(100dvh - 1.5rem); padding: 0; overflow: hidden; background: var(--bark); color: var(--cream) }

.question { display: flex; align-items: center; gap: 1rem; margin: 0; padding: 0.75rem; border-bottom: 1px solid var(--twig) }
.question :global(.portrait) { flex: none; width: calc(var(--face) + 1rem) }
.question h2 { font-size: 1.5rem; animation: none }
.question p { color: var(--faded) }
.question button { flex: none; align-self: start; margin-inline-start: auto }

.answers { display: grid; gap: 0.75rem; min-height: 0; margin: 0; padding: 0.75rem; overflow-y: auto; overscroll-behavior: contain; scroll-padding-block: 0.5rem }
.answers > button { height: 2.75rem }
.answers [aria-current="true"] { box-shadow: inset 0 0 0 2px var(--water); color: var(--water) }

.old-faces { display: grid; grid-template-columns: repeat(auto-fill, minmax(calc(var(--face) + 0.5rem), 1fr)); gap: 0.35rem }
.old-faces button { flex-direction: column; justify-content: start; gap: 0.2rem; height: auto; padding: 3px; font-size: 0.85rem; line-height: 1.2; white-space: normal }
.old-faces small { display: block; color: var(--faded); font-size: inherit }

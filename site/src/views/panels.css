.omen, .signs, .asleep { animation: appear 0.6s both }

.invitation { min-height: 1lh; color: var(--amber); font-size: 1.15rem }

.begin { display: flex; flex-direction: row; align-items: end; gap: 0.75rem; margin-top: 0.5rem }
.begin label { flex: 0 0 7.5rem }
.begin input { height: 3rem; font-size: 1.15rem }
.begin button { flex: 1; align-self: end; height: 3rem }
.begin + button { height: 3rem }

.omen { min-height: 4.5em; font-size: 1.25rem; font-style: italic; line-height: 1.5 }
.asleep { margin-top: 4rem; color: var(--faded); font-size: 1.25rem; font-style: italic }

.signs { display: grid; align-content: start; gap: 0.3rem; min-height: 5.2em; margin: 0; padding: 0; list-style: none; color: var(--faded) }
.signs li { margin: 0; padding-inline-start: 0.75rem; border-inline-start: 2px solid var(--twig) }
.signs .decision { border-color: var(--green); color: var(--green) }

/* The lines keep time with the speakers' mouths in the picture. */
.lines { display: grid; gap: 0.7rem; margin: 0; padding: 0; list-style: none }
.lines li { display: flex; align-items: center; gap: 0.7rem; margin: 0; animation: appear 0.5s 1.4s both }
.lines li:nth-child(2) { animation-delay: 2.6s }
.lines li:nth-child(3) { animation-delay: 3.8s }
.lines li:nth-child(4) { animation-delay: 5s }
.lines p { padding: 0.55rem 0.85rem; border-radius: 4px 14px 14px 14px; background: var(--cream); color: #2b2618; line-height: 1.35 }
.lines .deed p { padding: 0.1rem 0; background: none; color: var(--faded); font-style: italic }

.lines :global(.portrait) { flex: none; width: 2.75rem; border-radius: 50% }

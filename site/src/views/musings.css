ul { margin: 0; padding: 0; list-style: none }
li, figure { margin: 0 }
figure { position: relative; width: var(--face); flex: none; text-align: center }
figcaption { color: var(--faded); font-size: 0.72rem; line-height: 1.5 }

.musings { --face: 3.5rem; display: grid; gap: 0.5rem }
.musings li { display: flex; gap: 0.8rem; animation: appear 0.6s both }
.musings h3 { font-size: 1.15rem; line-height: 1.2 }
.musings small { color: var(--faded); font-size: 0.8rem; font-style: italic }
.musings p { font-size: 0.95rem; font-style: italic; line-height: 1.3 }
.musings .met small { color: var(--green) }
.musings .corrected { padding-top: 0.6rem; border-top: 1px dashed var(--amber) }
.musings .corrected :is(h3, small) { color: var(--amber) }

.pair { display: flex; flex: 0 0 8rem }
.pair span { width: 1rem; color: var(--faded); line-height: var(--face); text-align: center }

.acquaintances { --face: 2.9rem; display: grid; align-content: start; gap: 0.5rem }
.acquaintances ul { display: flex; flex-wrap: wrap; gap: 0.5rem }
.acquaintances li { display: flex; flex-direction: column-reverse; justify-content: end; gap: 0.2rem; padding: 0.3rem 0.5rem 0.15rem; border-radius: var(--radius); background: var(--bark) }
.acquaintances h3 { color: var(--green); font-size: 0.95rem }
.faces { display: flex; flex-wrap: wrap; gap: 0.25rem }
.mark { position: absolute; top: -0.2rem; right: -0.2rem; width: 0.9rem; height: 0.9rem; border: 2px solid var(--bark); border-radius: 50%; background: var(--water) }

.foretaste { --face: 5rem; display: flex; flex-wrap: wrap; align-items: center; align-self: start; justify-content: center; gap: 0.5rem 1.5rem; padding-top: 0.75rem }
.foretaste .faces { gap: 0.6rem }
.foretaste p { max-width: 21rem; padding-bottom: 1rem; color: var(--green); font-size: 1.2rem; font-style: italic }

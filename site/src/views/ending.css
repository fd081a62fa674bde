.ending { display: grid; gap: 2rem; max-width: 72rem; margin-inline: auto; outline: none; animation: appear 1s both }

.tally { display: grid; grid-template-columns: repeat(4, 1fr); gap: 1rem; margin: 0.5rem 0 0; text-align: center }
.tally div { display: flex; flex-direction: column-reverse }
.tally dt { color: var(--faded); font-size: 0.95rem; font-weight: 400 }
.tally dd { margin: 0; color: var(--green); font-size: 2.1rem; line-height: 1.2 }
.tally .score { grid-column: 1 / -1 }
.tally .score dd { color: var(--water) }

.book { overflow: hidden; border-radius: var(--radius) }
.spread { display: grid; grid-template-columns: 1fr 1fr }
.memoir, .chronicle { padding: 1rem 1.75rem }
.memoir { display: flex; align-items: center; gap: 1.1rem; background: #23321a; color: #e7f0cf; font-style: italic; line-height: 1.45 }
.chronicle { display: grid; align-content: center; gap: 0.45rem; background: #f3ebd6; color: #2b2618; line-height: 1.35 }

.heading h2 { display: block; padding-block: 2rem 1.5rem; font-size: 2.1rem; line-height: 1.2; text-align: center }
.heading small { display: block; margin-top: 0.3rem; color: inherit; font-size: 1rem; opacity: 0.8 }

.slept .memoir { justify-content: center; background: #1c2715; color: #a3b289; font-size: 0.95rem }
.slept .chronicle { background: #e6dcc2; color: #4a422e; font-size: 0.92rem }
.waking .chronicle { font-size: 1.1rem }
.closing > div { padding-block: 2rem; font-size: 1.25rem }

.memoir canvas { flex: none; width: 42%; height: auto; border-radius: 6px }
.afterthought { margin-top: 0.4rem; color: var(--amber); font-size: 0.9rem }

.record { display: flex; align-items: baseline; gap: 1rem }
.record b { flex: 0 0 2.4rem; color: #735d30; font-size: 0.9rem }
.influence, .mistake, .remark, .namesake { font-size: 0.9rem; font-style: italic }
.waking :is(.influence, .mistake, .remark) { margin-top: 0.3rem }
.influence, .namesake { color: #65593b }
.swayed { color: #35670f }
.mistake, .met_twice, .wrong { color: #a2331f }
.right { color: #1b5e7a }
.right, .wrong { font-style: normal }

.household { display: grid; gap: 1rem; text-align: center }
.household h2 { font-size: 2.1rem }
.household ul { display: flex; flex-wrap: wrap; justify-content: center; gap: 1rem 0.5rem; margin: 0; padding: 0; list-style: none }
.household ul + ul { padding-top: 1rem; border-top: 1px solid var(--twig) }
.household li { width: 9.5rem; margin: 0 }
.household :global(.portrait) { width: 5.5rem; margin: 0 auto 0.3rem; border-radius: 50% }
.household .unseen :global(.portrait) { filter: sepia(0.8) brightness(0.65) }
.household h3 { font-size: 1.2rem }
.household p { color: var(--faded); font-size: 0.88rem; line-height: 1.35 }
.household .known-as { font-style: italic }
.household li:not(.unseen) .known-as { color: var(--green); font-size: 1rem }

footer { display: grid; justify-items: center; gap: 1rem; color: var(--faded); text-align: center }
footer button { height: 3rem; padding-inline: 2rem }

@media (max-width: 54rem) {
  .tally { grid-template-columns: 1fr 1fr }
  .spread { grid-template-columns: 1fr }
  .memoir, .chronicle { padding-inline: 1rem }
  .memoir { flex-direction: column }
  .memoir canvas { width: 100%; max-width: 24rem }
  .household li { width: 7rem }
}

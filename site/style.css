@import "stet/look";

@palette { color: #8fbf4d; gray: warm }

:root {
  --night: #15140f;
  --bark: #211f17;
  --twig: #3d3929;
  --cream: #efe6cf;
  --faded: #b3a98d;
  --green: #b1d96b;
  --amber: #f0bd6a;
  --water: #9fd3e6;
  --font-sans: "Iowan Old Style", "Palatino Linotype", Palatino, Georgia, "Liberation Serif", serif;
  --font-heading: var(--font-sans);
  --font-size: 1.0625rem;
  --radius: 10px;
}

body { background: var(--night); color: var(--cream) }
h1, h2, h3, p { margin: 0 }
h1, h2, h3 { font-weight: 400; letter-spacing: 0 }
button { font-size: 1.0625rem }

.page { max-width: 86rem; margin-inline: auto; padding: 0 clamp(0.75rem, 3vw, 2rem) 2rem; color: var(--cream) }
.page > header { display: flex; flex-wrap: wrap; align-items: center; gap: 0 1rem; min-height: 4.25rem }
.page > header h1 { margin-inline-end: auto; font-size: 1.6rem; font-style: italic }

.game {
  display: grid;
  grid-template-columns: minmax(0, 1fr) clamp(20rem, 31vw, 25rem);
  grid-template-rows: auto 1fr;
  gap: 1rem 2rem;
}

.hint { color: var(--faded); font-size: 0.9rem }

.when {
  color: var(--amber);
  font-size: 0.85rem;
  letter-spacing: 0.14em;
  text-transform: uppercase;
}

.panel { grid-area: 1 / 2 / 3; display: flex; flex-direction: column; gap: 0.9rem; outline: none }

.panel h2 { font-size: 1.9rem; line-height: 1.15 }
.panel .when + h2 { margin-top: -0.6rem }
.panel :is(h2, .when) { animation: appear 0.6s both }
.panel footer { display: flex; gap: 0.75rem; margin-top: 0.5rem }
.panel footer button { flex: 1; height: 3rem }

.panel footer kbd { border-color: currentColor; background: none; color: inherit; opacity: 0.8 }

@media (hover: none) {
  .panel footer kbd { display: none }
}

.portrait { display: block; width: 100%; height: auto; aspect-ratio: 1; border-radius: 8px }

@keyframes appear { from { opacity: 0; translate: 0 0.3rem } }

@media (max-width: 54rem) {
  .game { grid-template-columns: minmax(0, 1fr); grid-template-rows: none }
  .panel { grid-area: auto; min-height: 20rem }
  .page > header { min-height: 3.25rem; padding-top: 0.4rem; column-gap: 0.25rem }
  .page > header h1 { font-size: 1.2rem }
}

@media (prefers-reduced-motion: reduce) {
  * { animation: none !important; transition: none !important }
}

.wakings { display: flex; align-items: center; gap: 0.75rem; color: var(--faded); white-space: nowrap }
.drops { display: flex; gap: 0.35rem; padding-top: 0.2rem }

.drops i {
  width: 0.75rem;
  height: 0.75rem;
  border: 1px solid var(--water);
  border-radius: 0 50% 50% 50%;
  background: var(--water);
  rotate: 45deg;
  transition: background 1s, border-color 1s;
}

.drops .spent { border-color: #5c563f; background: transparent }

.timeline { display: flex; align-items: center; gap: 0.9rem; margin-top: 0.7rem; color: var(--faded); font-size: 0.85rem }
.track { position: relative; flex: 1; height: 2px; background: var(--twig) }
.track b { position: absolute; height: 100%; background: var(--amber); transition: width 0.35s linear }

.track i {
  position: absolute;
  top: 1px;
  width: 6px;
  height: 6px;
  border-radius: 50%;
  background: #9a8256;
  translate: -50% -50%;
}

.track .woke { width: 12px; height: 12px; background: var(--green); box-shadow: 0 0 8px #b1d96b88 }

@media (max-width: 54rem) {
  .wakings { order: 1; width: 100%; justify-content: space-between; padding-bottom: 0.6rem; font-size: 0.9rem }
  .track .woke { width: 8px; height: 8px }
  .track i:not(.woke) { width: 4px; height: 4px }
}

.picture { position: relative; overflow: hidden; border-radius: var(--radius); container-type: inline-size }
canvas { display: block; width: 100%; aspect-ratio: 8 / 5; background: #1c2622 }

.year {
  position: absolute;
  right: 2.5cqw;
  bottom: 0.5cqw;
  color: #fff6dd;
  font-size: max(3.8cqw, 1rem);
  font-variant-numeric: lining-nums tabular-nums;
  line-height: 1.2;
  text-shadow: 0 1px 8px #000a;
}

.tag {
  position: absolute;
  padding: 0.1em 0.65em;
  border-radius: 1em;
  background: #1d2b12e6;
  color: var(--green);
  font-size: max(2.3cqw, 0.7rem);
  font-style: italic;
  white-space: nowrap;
  transform: translate(-50%, -100%);
  animation: appear 0.6s both;
}

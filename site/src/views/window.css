.picture { position: relative; overflow: hidden; border-radius: var(--radius); container-type: inline-size }
canvas { display: block; width: 100%; aspect-ratio: 8 / 5; background: #1c2622 }

.year {
  position: absolute;
  right: 2.5cqw;
  bottom: 0.9cqw;
  color: #fff6dd;
  font-size: max(4.6cqw, 1.1rem);
  font-variant-numeric: lining-nums tabular-nums;
  line-height: 1.2;
  text-shadow: 0 1px 8px #000a;
}

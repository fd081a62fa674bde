.sending { display: grid; justify-items: center; gap: 0.75rem }
.sending button { height: 3rem; padding-inline: 2rem }
.sending [role=status] { min-height: 1lh; color: var(--amber) }

.address {
  padding: 0.6rem 1rem;
  border: 1px solid var(--twig);
  border-radius: var(--radius);
  background: var(--bark);
  color: var(--cream);
  overflow-wrap: anywhere;
  user-select: all;
}

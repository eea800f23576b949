.notice {
  display: flex;
  justify-content: space-between;
  align-items: center;
  padding-left: 0.7rem;
  border-radius: var(--radius);
  outline: 2px solid var(--red);
  outline-offset: -2px;
  background: var(--paper);
  font-size: clamp(0.75rem, 3vmin, 0.9rem);
  line-height: 1.25;
  pointer-events: none;
}

.notice :global(button) { flex: none; pointer-events: auto; touch-action: none }

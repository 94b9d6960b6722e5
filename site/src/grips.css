.grip {
  display: flex;
  margin-inline: -0.45rem -0.5rem;
  padding-block: 0.2rem;
  color: var(--input);
  cursor: grab;
  touch-action: none;
}

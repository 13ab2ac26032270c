/* It's at the foot of the window, where it's always in sight and doesn't move the keys. */
.unsaved {
  position: sticky;
  bottom: 0.5rem;
  z-index: 2;
  display: flex;
  flex-wrap: wrap;
  align-items: center;
  gap: 0.5rem;
  margin-top: 1rem;
  padding: 0.6rem 1rem;
  border-radius: var(--radius);
  background: #a8203a;
}
p { flex: 1 1 20rem; margin: 0; color: white; }

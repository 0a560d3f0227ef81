.stage {
  display: flex;
  flex-direction: column;
  align-self: start; /* The customs may be taller, and mustn't push the timeline out of the window. */
  min-height: max(34rem, min(100dvh - 4.5rem, 62rem));
  border-radius: 14px;
  outline: none;
  overflow: clip;
  color: var(--ivory);
  background: radial-gradient(90% 70% at 50% 25%, #252c52, var(--night));
}

.scene { display: flex; flex: 1 }

.unfounded { display: grid; justify-items: center; gap: 1rem; max-width: 26rem; margin: auto; padding: 1rem; text-align: center }
.unfounded h2 { margin: 0; font-size: 2rem }
.unfounded p { margin: 0; color: var(--dim) }

@media (width < 40rem) {
  .scene { flex-direction: column }
}

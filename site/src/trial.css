.trial { grid-column: span 2; display: flex; align-items: center; justify-content: space-between; gap: .5rem }
b { color: #a8231c; font-size: .92rem; line-height: 1.2 }
button { flex: none }

/* The slip is a scroll away, so the tag goes in the corner that's opposite the postmark's. */
@media (orientation: landscape) and (max-height: 540px), (orientation: landscape) and (max-height: 640px) and (max-width: 960px) {
  .trial {
    position: fixed;
    top: .5rem;
    right: calc(clamp(16.5rem, 40vw, 19.5rem) + 1rem);
    padding: .2rem .2rem .2rem .5rem;
    border-radius: 4px;
    background: var(--paper);
    box-shadow: var(--paper-shadow);
  }
}

.stage { grid-area: stage; width: 100%; height: 100%; min-height: 0; overflow: visible; user-select: none }

/* Beside the notes, the picture takes the room that's left, and doesn't ask for any. */
@media (min-width: 961px) { .stage { contain: size } }
@media (max-width: 960px) { .stage { max-height: 70dvh } }

@media (orientation: landscape) and (max-height: 540px), (orientation: landscape) and (max-height: 640px) and (max-width: 960px) {
  .stage { position: sticky; top: .5rem; height: calc(100dvh - 1rem); max-height: none }

  /* A tall mat would reach under a trial's tag. */
  :global(main:has(.trial)) .stage { padding-top: 1.75rem }
}

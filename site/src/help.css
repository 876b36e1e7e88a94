.help { width: 36rem }
ul { display: grid; gap: .6rem; margin: 0; padding: 0 }
li { display: grid; grid-template-columns: 3.9rem 1fr; align-items: center; gap: 1rem; margin: 0 }
p { margin: 0; line-height: 1.4 }
details :global(dl) { display: grid; grid-template-columns: repeat(auto-fit, minmax(12rem, 1fr)); column-gap: 2rem }
h3 { margin: 1rem 0 .5rem; font: 600 1.2rem var(--font-heading) }
.making :global(svg) { justify-self: center; width: 2rem; height: 2rem; stroke-width: 1.25 }

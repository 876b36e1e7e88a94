.controls { grid-area: controls; align-self: end; display: grid; gap: .5rem }

.remark { min-height: 2lh; margin: 0; align-content: center; font-size: .92rem; line-height: 1.3; text-align: center; text-wrap: balance }
.trouble { color: #a8231c; font-weight: 600 }

.browser { display: flex; align-items: center; justify-content: space-between }
.choice { font-weight: 600; font-variant-numeric: tabular-nums }

.buttons { display: flex; gap: .4rem }
.buttons button { flex: 1 }
.move { min-height: 2.9rem; font: 600 1.25rem var(--font-heading) }

@media (max-width: 960px) {
  .controls { grid-template-columns: 1fr 1fr; gap: .4rem }
  .remark, .browser, .buttons:last-child { grid-column: span 2 }
}

@media (orientation: landscape) and (max-height: 540px), (orientation: landscape) and (max-height: 640px) and (max-width: 960px) {
  .controls { grid-template-columns: 1fr 1fr; gap: .3rem; padding: .5rem }
  .remark, .browser, .buttons:last-child { grid-column: span 2 }
  .remark { font-size: .85rem }
  .controls button:not(.icon) { padding-inline: .5rem }
}

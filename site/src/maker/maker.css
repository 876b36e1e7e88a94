.label { grid-area: slip; display: grid; gap: .5rem }
h2 { margin: 0; font-size: 1.4rem; line-height: 1.1 }
label { margin: 0 }
.fault { margin: 0; font-size: .85rem }
.sizes { display: flex; flex-wrap: wrap; justify-content: space-between; gap: .4rem }
.stepper { display: flex; align-items: center; gap: .25rem }
.size { min-width: 3.3rem; font-size: .85rem; font-weight: 600; text-align: center; white-space: nowrap }

.bench { grid-area: controls; display: grid; gap: .5rem }
.remark { min-height: 2lh; margin: 0; align-content: center; font-size: .92rem; line-height: 1.3; text-align: center; text-wrap: balance }
/* It has room for three lines, so that the buttons stay put as answers come and go. */
.verdict { min-height: 4.5rem; align-content: center; margin: 0; padding: .3rem .5rem; border: 4px double; border-radius: 6px; color: #38589a; font: 600 1.15rem/1.25 var(--font-heading); text-align: center }
.best { white-space: nowrap }
.verdict.trouble { font: 600 .85rem/1.3 var(--font-sans) }
.trouble { color: #a8231c; font-weight: 600 }
.buttons { display: flex; gap: .4rem }
.buttons button { flex: auto; padding-inline: .35rem; white-space: nowrap }

@media (min-width: 961px) and (min-height: 541px) { .bench { align-self: end } }

@media (max-width: 960px), (max-height: 540px) {
  .bench, .label { gap: .35rem; padding: .5rem }
  h2 { font-size: 1.15rem }
  .remark { font-size: .85rem }
  .verdict { min-height: 4rem; padding-block: .05rem }
}

.share { width: 32rem }
p { margin: 0; overflow-wrap: anywhere }
textarea { width: 100%; font-size: .8rem; word-break: break-all; resize: none }
footer { display: flex; align-items: center; justify-content: space-between; gap: .75rem }
footer button { flex: none }

.trial { grid-column: span 2; display: flex; align-items: center; justify-content: space-between; gap: .5rem }
b { color: #a8231c; font-size: .92rem; line-height: 1.2 }
button { flex: none }

dl { display: flex; gap: 0; margin: 0 }
div { flex: auto; padding: 6px clamp(4px, 1.2vw, 16px); text-align: center }
dt { color: inherit; font-size: min(0.75rem, 4.2vw); white-space: nowrap }
dd { margin: 0; font: 700 1.45rem/1.1 var(--font-heading) }
small { color: inherit; font-size: 0.8rem; font-weight: 400 }
.jumps { background: #27496b; color: white }
.late { background: #b3301d }
.carried { background: var(--gold) }

button { flex: none; width: 2.75rem; padding: 0; pointer-events: auto }

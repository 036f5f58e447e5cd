.compare { display: flex; flex-flow: row wrap; align-items: end; gap: 0.75rem }
.compare > div { flex: 0 1 18rem }

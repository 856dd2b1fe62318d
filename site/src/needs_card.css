ol { display: grid; gap: 1.25rem; margin: 0; padding: 0; list-style: none }
li { display: grid; gap: .35rem; margin: 0 }
.link { font-size: .85rem }
.meter { height: 6px; border-radius: 3px; background: var(--accent); overflow: hidden }
.meter span { display: block; height: 100%; background: var(--chart-1) }

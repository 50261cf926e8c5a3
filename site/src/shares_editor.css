.shares { --gap: 0.5rem }
.share { display: grid; grid-template-columns: minmax(0, 1fr) 4rem 3rem 2.25rem; gap: 0.5rem; align-items: start }
.share input { width: 100% }
.share output { padding-top: 0.45rem; text-align: end; font-variant-numeric: tabular-nums }
.share > small, .share output { white-space: nowrap }

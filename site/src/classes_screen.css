.own-class { display: flex; flex-direction: column; gap: 0.9rem }
.own-class > * { margin-block: 0 }
.own-class > footer { margin-top: auto }
.cuts { display: flex; flex-wrap: wrap; gap: 0.35rem; padding: 0; list-style: none }
.cuts > li { max-width: 100%; white-space: normal }

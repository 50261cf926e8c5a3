.tools { flex-wrap: nowrap; align-items: end }
.tools > button { flex: none }
label { gap: 0.15rem; min-width: 0 }
select { width: 100%; min-width: 0; max-width: 12.5rem }

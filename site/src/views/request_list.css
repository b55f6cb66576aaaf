.request { flex: 1; min-width: 0; display: flex; flex-wrap: wrap; align-items: center; gap: 0.15rem 0.6rem }
.kind { margin: 0 }
.names { font-weight: 650; overflow-wrap: anywhere }

.kinds { display: flex; width: 100% }
.kinds button { flex: 1 }
select { width: 100% }

.filters select { width: auto }
.season { width: 26rem; max-width: 100% }

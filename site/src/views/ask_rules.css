.builder { gap: 0.6rem; max-width: none; }
.reason { display: flex; flex-wrap: wrap; align-items: end; gap: 0.6rem; }
.reason label { flex: 1 1 14rem; }
.rules li > div { display: grid; flex: 1; }

.conditions li > div { display: grid; flex: 1; overflow-wrap: anywhere; }
.conditions button { flex: none; }

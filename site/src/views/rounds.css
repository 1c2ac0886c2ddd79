.rounds { display: flex; align-items: center; gap: 0.5rem; }
.rounds > :not(.segmented) { flex: none; }
.segmented { display: grid; grid-template-columns: repeat(6, auto); }
.segmented button { min-width: 2.2rem; }

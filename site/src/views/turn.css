header { display: flex; align-items: start; justify-content: space-between; gap: 1rem; }
h2 { margin: 0; font: 1.7rem/1.15 var(--font-heading); color: var(--paper); overflow-wrap: anywhere; }
p { margin: 0; }
input { font: 1.1rem var(--font-heading); }
footer { justify-content: end; }
.other-ways { --gap: 0; flex: 1 0 100%; }
.other-ways:empty { display: none; }

section { display: grid; gap: 0.6rem; padding: 1.1rem 1.2rem 1.2rem; border-radius: 18px; }
h2 { margin: 0; color: inherit; font: italic 1.55rem/1.15 var(--font-heading); }
.rumor { color: #ffe08a; }

.help { width: 42rem; background: var(--background); }
h2 { font-size: 1.5rem; outline: none; }
h3 { font-size: 1.15rem; }
li + li { margin-top: 0.4rem; }

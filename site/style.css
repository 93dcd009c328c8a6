@import "stet/look";

@palette { color: #3f7238; gray: warm }

:root {
  --font-heading: "Iowan Old Style", "Palatino Linotype", Palatino, Georgia, serif;
  --radius: 10px;
  --background: light-dark(#faf5e6, #1b2118);
  --panel: light-dark(#f0e8d0, #283024);
  --secondary: light-dark(#fffdf5, #171d14);
  --accent: light-dark(#f4eedb, #252d21);
  --apple: #e8493a;
  --pear: #f6cf45;
  --plum: #8a55cf;
  --gold: #e5a412;
}

h2, h3 { font-family: var(--font-heading); }

/* A ladder has the color of the highest fruit that it reaches. */
.reaches-apple { --reach: var(--apple); }
.reaches-pear { --reach: var(--pear); }
.reaches-plum { --reach: var(--plum); }

/* A picker's color is on their shirt, and on their ladder's feet. */
.shirt-0 { --shirt: #2f74c0; }
.shirt-1 { --shirt: #e0762b; }
.shirt-2 { --shirt: #14968f; }
.shirt-3 { --shirt: #d4558f; }
.shirt-4 { --shirt: #5a6578; }

@media (prefers-reduced-motion: reduce) {
  * { animation: none !important; transition: none !important; }
}

@import "stet/look";

@palette { color: #c62f45; gray: warm }

:root {
  --ink: #3a2420;
  --paper: #fffaf0;
  --cream: #fdf0d9;
  --cherry: #c62f45;
  --deep-cherry: #8e1f33;
  --mint: #cfe9dc;
  --teal: #1f5f5b;
  --brass: #d9a640;
  --chrome: #cdd5d8;
  --font-heading: Georgia, "Liberation Serif", serif;
  --font-typed: "American Typewriter", "Courier Prime", "Courier New", "Liberation Mono", monospace;
  --radius: 10px;
}

/* press.css asks which ways the page can scroll. */
html { container-type: scroll-state }

body { background: var(--teal); color: var(--ink) }

dialog { border: 5px double var(--cherry); background: var(--paper); color: var(--ink) }

/* The heavier a syrup is, the darker it is. */
.flavor-hazelnut { --syrup: #5f3620; --on-syrup: #fff }
.flavor-damson { --syrup: #73389b; --on-syrup: #fff }
.flavor-strawberry { --syrup: #dc2f55; --on-syrup: #fff }
.flavor-julep { --syrup: #4cc38a; --on-syrup: #10331f }
.flavor-apricot { --syrup: #ffa24a; --on-syrup: #4a2400 }
.flavor-ginger { --syrup: #ffe682; --on-syrup: #4d3c00 }
.flavor-ice { --syrup: #bfe9fb; --on-syrup: #17485e }

@media (prefers-reduced-motion: reduce) {
  *, ::before, ::after { animation: none !important; transition: none !important }
}

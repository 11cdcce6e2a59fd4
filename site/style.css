/* The colors and type that the whole page shares. Each view's own styles are beside it, in src/. */
@import "stet/look";

@palette { color: #f2bd5a; gray: cool }

:root {
  --font-heading: "Iowan Old Style", "Palatino Linotype", Palatino, Georgia, "Liberation Serif", serif;
  --night: #120f1b;
  --panel: #1e192b;
  --stone: #363047;
  --stone-edge: #5d5378;
  --ink: #f4ecdc;
  --faint-ink: #b5abc9;
  --sunlight: #ffd67e;
  --unused-light: #9cc8ff;
  --ember: #ffa17a;
  --brass: #d5a24a;
  --pane: #7fe3ee;
  color-scheme: dark;
}

/* The look's own surfaces, tinted to match the rock. */
.dark {
  --background: var(--night);
  --foreground: var(--ink);
  --muted-foreground: var(--faint-ink);
  --primary-text: var(--sunlight);
  --card: var(--panel);
  --popover: var(--panel);
  --secondary: #2f2940;
  --muted: #2f2940;
  --accent: #3a3350;
  --border: #332c46;
}

html, body, main { background: var(--night); color: var(--ink); }
p { margin: 0; }

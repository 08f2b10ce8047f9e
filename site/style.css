@import "stet/look";

@palette { color: #ff8a4c; gray: cool }

:root {
  --ink: #141a2e;
  --night: #0d1226;
  --space: #182248;
  --paper: #fbf3df;
  --orange: #ff8a4c;
  --gold: #ffcb52;
  --teal: #4fc4b5;
  --red: #e2483d;
  --serif: "Iowan Old Style", "Palatino Linotype", Palatino, Georgia, "Liberation Serif", serif;
  --font-heading: var(--serif);
}

body { background: var(--night) }

@import "stet/look";

@palette { color: #6d5fd8 }

/* Amber always means awake, and blue always means asleep. */
:root {
  --awake: #ffc15e;
  --asleep: #9db0ff;
  --earned: #62dcc0;
  --luck: #ff9ccb;
  --cost: #ff8a70;
  --night: #14122b;
  --panel: #201d40;
  --line: #3b3768;
  --ink: #f4f0ff;
  --faint-ink: #b4aed6;
  --background: light-dark(white, var(--night));
  --stage-height: 306px;
  --radius: 12px;
  --font-heading: "Iowan Old Style", "Palatino Linotype", Palatino, Georgia, serif;
}

html { background: var(--night); color-scheme: dark }
body { background: none }

/* The page is always dark. */
.dark {
  --background: var(--night);
  --foreground: var(--ink);
  --card: var(--panel);
  --popover: var(--panel);
  --primary: var(--awake);
  --primary-text: var(--awake);
  --primary-hover: #ffd089;
  --ring: var(--ink);
  --primary-foreground: var(--night);
  --secondary: #37326a;
  --muted: #2b2752;
  --accent: #2f2b5a;
  --muted-foreground: var(--faint-ink);
  --border: var(--line);
}

.awake { --tone: var(--awake) }
.asleep { --tone: var(--asleep) }

h1, h2, h3, p, dl, dd { margin: 0 }
h2, h3 { font-family: var(--font-heading) }

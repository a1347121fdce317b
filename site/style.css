@import "stet/look";

@palette { color: #f4b04a }

:root {
  --font-heading: "Iowan Old Style", "Palatino Linotype", Palatino, Georgia, serif;
  --radius: 10px;
}

/* The page is always the color of deep water. */
:root:has(.dark) {
  --background: #0c1d2b;
  --card: #132a3c;
  --popover: #132a3c;
  --muted: #1b374c;
  --secondary: #1b374c;
  --accent: #22435b;
  --border: #2a4a61;
  --foreground: #f8efd9;
  --muted-foreground: #a9bfce;
  --gold: #ffd166;
}

h1, h2 { font-family: var(--font-heading); font-weight: 500; letter-spacing: 0; }

.panel {
  display: grid;
  gap: 0.6rem;
  align-content: start;
  padding: 0.8rem 1rem;
  border-radius: 16px;
  background: var(--card);
}

.panel > header { display: flex; align-items: baseline; justify-content: space-between; }
.panel h2 { margin: 0; font-size: 1.25rem; }
.panel p { margin: 0; font-size: 0.8rem; }

/* A name that a player gave may be one long word, or have spaces in a row. */
.given-name { overflow-wrap: anywhere; white-space: pre-wrap; }
dialog.confirm { overflow-wrap: anywhere; }

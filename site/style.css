@import "stet/look";

@palette { color: #f4b04a }

:root {
  --font-heading: "Iowan Old Style", "Palatino Linotype", Palatino, Georgia, serif;
  --radius: 10px;
  --background: #0c1d2b;
  --card: #132a3c;
  --popover: #132a3c;
  --muted: #1b374c;
  --secondary: #1b374c;
  --accent: #22435b;
  --border: #2a4a61;
  --foreground: #f8efd9;
  --muted-foreground: #a9bfce;
  --gold: #ffd166;
}

h1, h2 { font-family: var(--font-heading); font-weight: 500; letter-spacing: 0; }

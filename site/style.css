@import "stet/look";

@palette { color: #8fc46a }

:root {
  color-scheme: dark;
  --background: #0e1f19;
  --foreground: #f3efdc;
  --muted-foreground: #a9bfae;
  --font-heading: "Iowan Old Style", Palatino, Georgia, "Liberation Serif", serif;
}

main {
  display: grid;
  grid-template: "header board" auto "about board" 1fr / 23rem minmax(0, 1fr);
  height: 100dvh;
}

main > header { grid-area: header; }

canvas { grid-area: board; width: 100%; height: 100%; contain: size; }

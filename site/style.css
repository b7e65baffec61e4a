@import "stet/look";

@palette { color: #f0483e; gray: cool }

:root {
  color-scheme: dark;
}

body {
  background: #0a161c;
}

.stage {
  container-type: size;
  display: grid;
  place-items: center;
  height: 100dvh;
}

canvas {
  width: min(100cqw, 100cqh * 44 / 26);
  aspect-ratio: 44 / 26;
}

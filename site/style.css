@import "stet/look";

@palette { color: #3f7a2c; gray: warm }

/* The pictures are of a field by day, so these colors stay the same in dark mode. */
:root {
  --crop-light: #78ad48;
  --crop-dark: #5e9639;
  --headland: #d9c39a;
  --bare: #f6e8c6;
  --run-over: #e0261c;
}

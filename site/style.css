@import "stet/look";

@palette { color: #e6b450 }

/* Every drawing has the same ink outline, unless a shape says otherwise. */
.inked {
  display: inline-block;
  stroke: #1c1124;
  stroke-width: 2;
  stroke-linecap: round;
  stroke-linejoin: round;
}

@import "stet/look";
@import "./layouts.css";

@palette { color: #b8382b; gray: warm }

:root {
  --font-heading: "Iowan Old Style", "Palatino Linotype", Palatino, Georgia, "Liberation Serif", serif;
  --radius: 10px;
  --paper: light-dark(#f8efdc, #1e1915);
  --problem: light-dark(#bb1f2c, #ff8d8d);
  --sunny: light-dark(#995a00, #f7bd4f);
  --fine: light-dark(#1d7440, #72d398);
}

html, body { background: var(--paper) }

/* A scroll bar that came and went with the plan would change the board's size. On a sideways phone
   that size goes by the window alone. */
@variant not-sideways {
  html { overflow-y: scroll }
}

/* Each awning's color, shared by its cloth, its post and its button. */
.tint-red { --tint: #dd3b30; --tint-dark: #8e1c15 }
.tint-blue { --tint: #2673d3; --tint-dark: #143f7c }
.tint-green { --tint: #23964f; --tint-dark: #11572c }
.tint-orange { --tint: #f08616; --tint-dark: #94490a }
.tint-purple { --tint: #9350c9; --tint-dark: #552580 }
.tint-teal { --tint: #12a3ab; --tint-dark: #095c62 }

@import "stet/look";

@palette { color: #b8382b; gray: warm }

/* Each awning's color, shared by its cloth, its post and its button. */
.tint-red { --tint: #dd3b30; --tint-dark: #8e1c15 }
.tint-blue { --tint: #2673d3; --tint-dark: #143f7c }
.tint-green { --tint: #23964f; --tint-dark: #11572c }
.tint-orange { --tint: #f08616; --tint-dark: #94490a }
.tint-purple { --tint: #9350c9; --tint-dark: #552580 }
.tint-teal { --tint: #12a3ab; --tint-dark: #095c62 }

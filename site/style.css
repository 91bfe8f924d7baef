@import "stet/look";

@palette { color: #f4c37d; gray: cool }

body { background: #0a0d1f }

#face { display: block; width: 700px; aspect-ratio: 1 }

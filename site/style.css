@import "stet/look";

@palette { color: #ffc94d }

body { margin: 0 }
.game { height: 100dvh }
canvas { display: block; width: 100%; height: 100% }

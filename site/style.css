@import "stet/look";

@palette { color: #e88a48 }

canvas { display: block; width: 100%; height: 100dvh; }

@import "stet/look";

@palette { color: #ffc247 }

.stage canvas { display: block; width: 100%; height: clamp(17rem, 100dvh - 22.5rem, 40rem) }

@import "stet/look";

@palette { color: #f0b040; gray: warm }

body { background: #131a10; }
#board { display: block; width: 100%; height: 100dvh; }

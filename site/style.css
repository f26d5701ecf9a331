@import "stet/look";

@palette { color: #2f55d4; gray: warm }

:root {
  --alarm: light-dark(#b4232c, #ff8f94);
  --alarm-wash: light-dark(#fdeaea, #432226);
}

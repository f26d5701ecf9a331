@import "stet/look";

@palette { color: #2f55d4; gray: warm }

:root {
  --desk: light-dark(#f1efea, #1b1a19);
  --paper-shadow: 0 0 0 1px #0000001a, 0 4px 12px #0000001a;
  --alarm: light-dark(#b4232c, #ff8f94);
  --alarm-wash: light-dark(#fdeaea, #432226);
}

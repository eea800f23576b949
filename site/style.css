@import "stet/look";

@palette { color: #c2412d; gray: warm }

main {
  position: fixed;
  inset: 0;
  overflow: hidden;
}

.stage {
  position: absolute;
  inset: 0;
  width: 100%;
  height: 100%;
}

rect {
  transform-box: fill-box;
  transform-origin: center;
  animation-name: fall;
  animation-timing-function: ease-in;
}

@keyframes fall { to { translate: 30px 690px; rotate: 720deg; } }

.carried {
  position: fixed;
  z-index: 10;
  width: 54px;
  translate: -50% -50%;
  filter: drop-shadow(0 8px 6px #0007);
  pointer-events: none;
  transition: scale 120ms;
}

/* Over a hole it shrinks, so that the weight can be seen where it would land. */
.snapped { scale: 0.55 }

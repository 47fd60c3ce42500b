.pin { container-type: size }
.held { position: fixed; left: var(--x); top: var(--y); width: var(--width); height: var(--height) }
.corner { position: fixed; left: 0; top: 0 }

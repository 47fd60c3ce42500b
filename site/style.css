@import "stet/look";

@palette { color: #7a55d6 }

:root {
  --font-heading: "Iowan Old Style", "Palatino Linotype", Palatino, Georgia, serif;

  /* board.css draws the frame, and app.css leaves room for it. */
  --frame-width: 7px;

  --night: #171124;
  --panel: #251c39;
  --panel-edge: #45376a;
  --raised: #342851;
  --prose: #d9d0ec;
  --fine-print: #c3b8dc;
  --ink: #33233a;
  --linen: #fffaf0;
  --flagstone: #f8efdc;
  --gold: #f0c24f;
  --old-gold: #a8761c;
  --alarm: #d92d0f;
  --pulse: #ff9b3d;
  --trouble: #ff9b7d;
  --cross: #8c2f24;
  --supposed: #5fe3e8;

  /* These two follow a courtier's allegiance. */
  --house: #5f4f48;
  --robe: #a8998a;

  /* The panels can run on past the body. */
  background: var(--night);
}

.queen { --house: #9a2485; --robe: #cf55b6 }
.duke { --house: #1a5fb4; --robe: #4a95ea }
.bishop { --house: #12704a; --robe: #35b07a }
.circling { --house: var(--alarm); --robe: #ff7a45 }

body {
  min-height: 100dvh;
  background: radial-gradient(ellipse at 50% 0, #35244f, var(--night) 75%);
}

.segmented, button.suppose, button.hint { background: var(--raised) }
button.primary, .segmented [aria-pressed="true"] { background: var(--gold); color: var(--ink) }
button.primary:hover { background: #ffd975 }
dialog.confirm { border: 1px solid var(--old-gold); background: var(--panel) }

/* These have the theme's color for them, unfaded. Chromium doesn't repaint them unless it's named. */
@media (forced-colors: active) {
  button:disabled { border-color: GrayText; color: GrayText; opacity: 1 }
}

@import "stet/look";

@palette { color: #2f7d55 }

:root {
  --font-heading: "Iowan Old Style", "Palatino Linotype", Palatino, Georgia, serif;
  --font-size: 15px;
  --radius: 0.7rem;
  --gold: #f6d477;
}

@media screen {
  :root, .dark {
    --background: #10241c;
    --card: #1a3529;
    --popover: #1a3529;
    --secondary: #33594a;
    --accent: #3f6b59;
    --muted: #27463a;
    --border: #ffffff24;
    --muted-foreground: #b9cdbf;
  }

  body { min-height: 100dvh; background: radial-gradient(60rem 42rem at 50% 24rem, #2a5440, #10241c) #10241c }
}

h1, h2, h3, p { margin: 0 }
h1, h2, h3 { font-family: var(--font-heading) }
.note { color: var(--muted-foreground); font-size: 0.85rem }
dialog.confirm { overflow-wrap: anywhere }
button.gold { background: var(--gold); color: #14261c; font-weight: 600 }
button.gold:hover { background: #ffe49b }

/* Each face has a pale paper, so that the leaves and ladybugs stand out on it. */
.face-daisy { --paper: #faeebc; --petal: #ffffff; --ink: #d3b863 }
.face-clover { --paper: #c6e6b4; --petal: #8fca85; --ink: #5c9f62 }
.face-rose { --paper: #fbd3d8; --petal: #f5a0b2; --ink: #d4708b }
.face-bluebell { --paper: #c9e1f8; --petal: #97b9ef; --ink: #6688cc }
.face-marigold { --paper: #fdd5a5; --petal: #f9a951; --ink: #d57f2e }
.face-violet { --paper: #e0d2f5; --petal: #b89ae6; --ink: #8c6cc4 }
.face-lotus { --paper: #ade6de; --petal: #fff1f5; --ink: #4aa79e }

.kind-ruby { --shell: #ec2f27; --leaf: #ee6552; --vein: #85190f; --spot: 4 }
.kind-sunny { --shell: #ffd012; --leaf: #f7cd3c; --vein: #7d5a00; --spot: 2.7 }
.kind-skye { --shell: #2ea2ff; --leaf: #55a0ea; --vein: #123f7c; --spot: 6.2 }
.kind-plum { --shell: #d25fe8; --leaf: #ad68cf; --vein: #4c1a68; --spot: 4.8 }

/* The two pinches each have a color and a triangle, wherever they're shown. */
.pinch-up { --pinch: #ffd66b }
.pinch-down { --pinch: #8fe3f5 }
.mark { color: var(--pinch); font: 1.1em/1 Arial, sans-serif }

/* A high-contrast theme may be white, and these two are drawn in pale lines. */
@media (forced-colors: active) {
  #map, #strip { forced-color-adjust: none; border-radius: var(--radius); background: #10241c; color: white }
}

@page { size: landscape; margin: 10mm }

@import "stet/look";

@palette { color: #f4c37d; gray: cool }

/* The page is always a night sky. The canvas has the same colors, in src/picture/inks.stet. */
.dark {
  --gold: #ffd48a;
  --chance: #6fd3cf;
  --change: #8dff7a;
  --faint: #4a5386;
  --background: #0a0d1f;
  --foreground: #f4f6ff;
  --card: #121733;
  --popover: #121733;
  --muted: #1a2040;
  --secondary: #1f264c;
  --accent: #2a3262;
  --border: #272e58;
  --muted-foreground: #a3abd4;
  --font-heading: "Iowan Old Style", "Palatino Linotype", Palatino, Georgia, serif;
  --radius: 10px;
  print-color-adjust: exact;
}

h2, h3 { font-family: var(--font-heading) }

.page { max-width: 90rem; margin-inline: auto; padding: 1rem clamp(0.75rem, 3vw, 2.5rem) 3rem }

.masthead { display: flex; flex-wrap: wrap; align-items: center; justify-content: space-between; gap: 0.75rem 2rem }
.masthead h1 { font-size: 2rem; font-style: italic; font-weight: 400; line-height: 1.1 }
.masthead p { margin: 0; color: var(--muted-foreground) }

main { display: grid; grid-template-columns: minmax(0, 1fr); gap: 2rem 3rem; margin-top: 0.5rem }

.bench { display: grid; gap: 0.6rem; width: 100%; max-width: 44rem; margin-inline: auto }

@media (min-width: 62rem) {
  main { grid-template-columns: minmax(0, 1fr) minmax(0, 33rem); align-items: start }

  /* The coil and its controls fit the window, and stay in view beside the findings. The controls and
     the key may be wider than the coil, so that they take fewer lines. */
  .bench { position: sticky; top: 0.5rem; max-width: none }
  .bench .instrument { width: 100%; max-width: max(28rem, 100dvh - 12.75rem); margin-inline: auto }
}

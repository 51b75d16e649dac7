@import "stet/look";

@palette { color: #f3c877; gray: cool }

:root {
  color-scheme: dark;
  --font-heading: "Iowan Old Style", "Palatino Linotype", Palatino, Georgia, serif;
  --radius: 10px;
  --night: #070d1b;
  --panel: #0f1930;
  --raised: #1b2848;
  --line: #26345a;
  --gold: #f3c877;
  --alarm: #ff8a80;
  --soft: #a9b5d1;

  /* The page is always dark, so the look takes the colors of the night in place of its grays. */
  --background: var(--night);
  --card: var(--panel);
  --popover: var(--raised);
  --muted: var(--panel);
  --secondary: var(--raised);
  --accent: var(--line);
  --border: var(--line);
  --muted-foreground: var(--soft);
}

main {
  max-width: 76rem;
  margin-inline: auto;
  padding: 1.25rem clamp(1rem, 3vw, 2rem) 4rem;
}

h1, h2, h3 { font-weight: 500 }

.masthead {
  display: flex;
  flex-wrap: wrap;
  align-items: baseline;
  gap: 0.25rem 1.5rem;
  margin-bottom: 1rem;

  h1 { color: var(--gold); font-size: 2rem }
  p { color: var(--soft) }
}

.notice { margin-bottom: 1rem }

.workshop {
  display: grid;
  grid-template-columns: minmax(0, 1.25fr) minmax(24rem, 1fr);
  align-items: start;
  gap: 1.5rem;
}

@media (max-width: 52rem) {
  .workshop { grid-template-columns: minmax(0, 1fr); gap: 1rem }
}

.controls { display: grid; gap: 0.875rem }
.hint { color: var(--soft); font-size: 0.85rem }

.card-maker {
  display: grid;
  grid-template-columns: minmax(0, 1fr) minmax(24rem, 1fr);
  grid-template-rows: auto 1fr;
  align-items: start;
  gap: 1.5rem clamp(1.5rem, 4vw, 3rem);
  padding-top: 2rem;

  .holiday-card { grid-area: 1 / 1 / 3; position: sticky; top: 1rem }
  h2 { font: 1.6rem var(--font-heading) }
  h2 small { color: var(--soft); font: 0.9rem var(--font-sans) }
}

.holiday-card {
  display: block;
  width: 100%;
  height: auto;
  border-radius: 6px;
  box-shadow: 0 1rem 3rem #000a;
}

@media (max-width: 52rem) {
  .card-maker { grid-template-columns: minmax(0, 1fr) }
  .card-maker .holiday-card { grid-area: auto; position: static }
}

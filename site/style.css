@import "stet/look";

@palette { color: #ffd166 }

/* It's always dusk at the fair. These match the colors in src/drawing/paint.stet. */
.dark {
  --night: #17123a;
  --cream: #fff3dc;
  --gold: #ffd166;
  --mint: #4fe3c1;
  --rose: #ff9aa6;

  --background: var(--night);
  --foreground: var(--cream);
  --card: #231b4f;
  --popover: #231b4f;
  --muted: #2e2563;
  --accent: #3a2f78;
  --secondary: #2e2563;
  --muted-foreground: #bdb4de;
  --border: #3d3378;
  --input: #8d81c9;
  --primary-text: var(--gold);
  --primary: var(--gold);
  --primary-foreground: var(--night);
  --radius: 10px;
  --font-size: 15px;
  --font-heading: ui-rounded, "Trebuchet MS", system-ui, sans-serif;
}

body { background: var(--night) }
h1, h2, h3, p, dl, ul, ol { margin: 0 }

main > header {
  display: flex;
  align-items: center;
  gap: 0.25rem;
  height: 3.25rem;
  padding: 0 1.25rem;
}

h1 { margin-right: auto; font-size: 1.45rem; font-weight: 800; white-space: nowrap }
h1 span { color: var(--gold) }

.tally { margin-right: 0.75rem; color: var(--mint); font-weight: 700 }

/* A link in a notice has no spaces to break at, and notices that stay can outgrow the window. */
.toast { overflow-wrap: anywhere }
.toasts { max-width: calc(100% - 2rem); overflow-y: auto }

.desk {
  display: grid;
  grid-template-columns: minmax(0, 3fr) minmax(0, 2fr);
  grid-template-rows: auto 1fr;
  grid-template-areas: "builder rider" "report rider";
  gap: 0.75rem 1.25rem;
  max-width: 78rem;
  margin: 0 auto;
  padding: 0.5rem 1.25rem 1rem;
}

/* The repairs go just under the field, as near as they can be to the track that they change. */
.desk:has(#repairs) {
  grid-template-rows: auto auto 1fr;
  grid-template-areas: "builder rider" "repairs rider" "report .";
}

@media (max-width: 56rem) {
  .desk {
    grid-template: "builder" "rider" "report" / minmax(0, 1fr);
    padding-inline: 0.75rem;
  }

  .desk:has(#repairs) { grid-template: "builder" "repairs" "rider" "report" / minmax(0, 1fr) }

  main > header { padding-inline: 0.75rem }
  h1 { font-size: 1.15rem }
}

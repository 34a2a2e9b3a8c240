@import "stet/look";

@palette { color: #0f6f8c; gray: cool }

:root {
  --font-size: 14.5px;
  font-variant-numeric: tabular-nums;
  scroll-padding-bottom: 4rem;
}

.app {
  display: grid;
  grid-template-columns: 15.5rem minmax(0, 1fr);
  gap: 0.8rem 1.75rem;
  max-width: 92rem;
  margin: 0 auto;
  padding: 0.9rem 1.75rem 1.5rem;
}

.app > header {
  display: flex;
  grid-column: 1 / -1;
  gap: 0.25rem;
  align-items: center;
}

.app > header hgroup {
  display: flex;
  flex: 1;
  flex-wrap: wrap;
  gap: 0 1rem;
  align-items: baseline;
}

.app > header hgroup p {
  margin: 0;
  color: var(--muted-foreground);
}

h1 {
  margin: 0;
  font-size: 1.2rem;
}

h1 svg {
  margin-right: 0.45rem;
  color: var(--primary-text);
  vertical-align: -0.15em;
}

main {
  container-type: inline-size;
  display: grid;
  grid-template-columns: minmax(0, 1fr);
  gap: 0.7rem;
  align-content: start;
}

.section-bar {
  display: flex;
  flex-wrap: wrap;
  gap: 0.6rem 1rem;
  align-items: center;
  justify-content: space-between;
  min-height: 2.5rem;
}

[role="tabpanel"] {
  margin: 0;
  padding: 0;
}

@media (max-width: 62rem) {
  .app {
    grid-template-columns: minmax(0, 1fr);
    padding: 0.75rem 1rem 1.5rem;
  }

  .app > header hgroup p { display: none }
  h1 { font-size: 1rem }
}

/* Each part of the budget keeps its color wherever it's drawn. */
.part-0 { --part: light-dark(#e2701f, #f5924a) }
.part-1 { --part: light-dark(#1d7fc4, #55aef0) }
.part-2 { --part: light-dark(#149a83, #3cc7ae) }
.part-3 { --part: light-dark(#d64a72, #f27b9c) }
.part-4 { --part: light-dark(#7a5bd0, #a78df2) }
.part-5 { --part: light-dark(#b08a0c, #dcb83c) }
.part-6 { --part: light-dark(#aab6bd, #5d6b73) }

/* So does each kit. */
.kit-0 { --kit: light-dark(#8a6a00, #dcb83c) }
.kit-1 { --kit: light-dark(#0c7f6b, #3cc7ae) }
.kit-2 { --kit: light-dark(#b5327a, #f07fbb) }
.kit-3 { --kit: light-dark(#3d5fd0, #8ba5f7) }
.kit-4 { --kit: light-dark(#b9520b, #f5924a) }
.kit-5 { --kit: light-dark(#7647c4, #b997f5) }

.kit-unsaved {
  --kit: light-dark(#46535b, #b9c5cc);
  --stroke: dotted;
}

.kit-found {
  --kit: light-dark(#0f6f8c, #62c1df);
  --stroke: dashed;
}

@import "stet/look";

@palette { color: #7d9a3c; gray: warm }

:root {
  --font-heading: "Iowan Old Style", "Palatino Linotype", Palatino, Georgia, "Liberation Serif", serif;
  --font-size: 15px;
  --radius: 10px;
  --missed: #f4c95d;
  --wrong: #ff8f73;
  --leaf: #b9d37c;
  --line: rgb(225 235 190 / 0.16);
  --well: rgb(225 235 190 / 0.07);
}

/* The wood behind the trunk is out of focus. */
main {
  background:
    radial-gradient(28rem 22rem at 96% 8%, #61782f88, transparent),
    radial-gradient(24rem 30rem at 32% 88%, #2f552d88, transparent),
    radial-gradient(20rem 20rem at 36% 14%, #4a642c77, transparent),
    #111a10;
  min-height: 100dvh;
}

h1, h2, h3, p {
  margin: 0;
}

h1, h2, h3 {
  font-family: var(--font-heading);
  font-weight: 600;
  letter-spacing: -0.01em;
}

dialog h2 {
  margin-bottom: 0.4rem;
}

.lead {
  font-size: 1.05rem;
}

button.large {
  min-height: 3rem;
  padding-inline: 1.5rem;
  font-size: 1.05rem;
  font-weight: 600;
}

.portrait {
  display: block;
  width: 100%;
  height: auto;
}

.cameo {
  display: block;
  border-radius: 50%;
  box-shadow: inset 0 0 0 1px var(--line);
}

/* A larva that was missed has a gold ring wherever it's shown. */
.ringed .cameo {
  outline: 2px solid var(--missed);
  outline-offset: -1px;
}

.bar {
  align-self: start;
  overflow: hidden;
  border-radius: 4px;
  background: var(--line);
}

.bar > div {
  height: 8px;
  background: var(--bar-color, var(--leaf));
}

/* These are the parts of the report. */
.reading {
  display: flex;
  gap: 0.7rem;
  align-items: baseline;
}

.reading b {
  margin-left: auto;
  font-size: 1.25rem;
}

.reading :is(b, span) {
  white-space: nowrap;
}

.chapter {
  display: grid;
  grid-template-columns: minmax(0, 1fr);
  gap: 1.2rem;
}

.chapter > header {
  display: grid;
  gap: 0.3rem;
}

.chapter h2 {
  font-size: 2rem;
}

.well {
  padding: 1.2rem;
  border: 1px solid var(--line);
  border-radius: 14px;
  background: rgb(12 18 11 / 0.7);
}

/* The field is a panel and the trunk, which together fill the window. */
.field {
  display: grid;
  grid-template-columns: clamp(16rem, 29vw, 27rem) 1fr;
  height: 100dvh;
}

.panel {
  display: flex;
  flex-direction: column;
  justify-content: safe center;
  gap: clamp(0.7rem, 2.6vh, 1.5rem);
  padding: clamp(0.8rem, 3vh, 2rem) clamp(1rem, 2.4vw, 2.2rem);
  overflow-y: auto;
  background: rgb(12 18 11 / 0.82);
}

.panel > * {
  flex: none;
}

.notices > * {
  display: flex;
  gap: 0.7rem;
  align-items: center;
  justify-content: space-between;
  color: var(--wrong);
  font-size: 0.85rem;
}

.notices button {
  flex: none;
}

/* Upright, the panel goes above the trunk. During a hunt the two still fit the window. */
@media (orientation: portrait) {
  .field {
    grid-template-columns: minmax(0, 1fr);
    grid-template-rows: auto minmax(0, 1fr);
  }

  .panel {
    gap: 1rem;
    padding: 0.6rem 1rem 0.3rem;
    overflow: visible;
  }

  .phase-title {
    grid-template-rows: auto min(90dvh, 154vw);
    height: auto;
  }

  /* The trunk has what the review leaves. If that's too little, the page scrolls. */
  .phase-review {
    grid-template-rows: minmax(36dvh, 1fr) auto;
    height: auto;
    min-height: 100dvh;
  }

  .phase-review .panel {
    order: 1;
    gap: 0.65rem;
    padding-block: 0.75rem;
  }

  .phase-title .panel {
    padding-block: 1.25rem;
  }
}

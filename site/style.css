@import "stet/look";

@palette { color: #15803d }

:root {
  --radius: 0.6rem;
  --font-size: 15px;
  --page-width: 86rem;
  --gutter: clamp(0.75rem, 2vw, 1.5rem);
  --chalk: #ffffff59;
}

body { background: color-mix(in oklab, var(--primary) 4%, var(--background)) }
h1, h2, h3, p { margin: 0 }
h1, h2, h3 { font-weight: 750; letter-spacing: -0.015em }

.shell > header { padding-inline: max(var(--gutter), 50% - var(--page-width) / 2 + var(--gutter)) }

.screen {
  display: grid;
  grid-template-columns: minmax(0, 1fr);
  align-content: start;
  gap: 1rem;
  width: 100%;
  max-width: var(--page-width);
  margin-inline: auto;
  padding: 1rem var(--gutter) 3rem;
}

.sheet { display: grid; grid-template-columns: minmax(0, 1fr); gap: 1rem; width: min(100%, 60rem); margin: 0.5rem auto 0 }

.sample-note { font-size: 0.875rem; color: var(--muted-foreground); text-align: center }

.panel {
  display: grid;
  grid-template-columns: minmax(0, 1fr);
  align-content: start;
  gap: 0.75rem;
  padding: 1rem;
  border: 1px solid var(--border);
  border-radius: 1rem;
  background: var(--card);
}

.panel > header, .title-bar {
  display: flex;
  flex-wrap: wrap;
  align-items: center;
  justify-content: space-between;
  gap: 0.5rem 0.75rem;
}

.turf {
  --jersey-edge: #fffd;
  position: relative;
  border-radius: 1rem;
  outline: 2px solid var(--chalk);
  outline-offset: -0.5rem;
  background: repeating-linear-gradient(var(--mowing, 0deg), #20733f 0 12.5%, #257d46 0 25%);
  color: white;
  print-color-adjust: exact;
}

.shirt-red { --shirt: #d92d34; --on-shirt: white }
.shirt-blue { --shirt: #2465e0; --on-shirt: white }
.shirt-yellow { --shirt: #fbd024; --on-shirt: #241d00 }
.shirt-white { --shirt: #f1f1ec; --on-shirt: #1b1d1c }
.shirt-black { --shirt: #22252a; --on-shirt: white }
.shirt-orange { --shirt: #fb8b24; --on-shirt: #291400 }
.shirt-green { --shirt: #7fdc4a; --on-shirt: #10260a }
.shirt-purple { --shirt: #8140d6; --on-shirt: white }

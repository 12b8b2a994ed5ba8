.stage {
  --glow: #7fe0cf;
  --ink: #0b1d1d;
  border-color: #1d4744;
  background: radial-gradient(120% 90% at 20% 0%, #17423f, var(--ink) 70%);
  color: #fff;
}

small { color: #b4d3cf }

.scene { display: flex; gap: 1.5rem; align-items: center }
.game-view { display: grid; flex: 1; gap: 0.9rem; min-width: 0 }
h2 { color: inherit; font-size: clamp(1.3rem, 3vw, 2rem) }

.layers, .lamps { display: flex; flex-wrap: wrap; gap: 0.5rem }
.layers li { padding: 0.15rem 0.7rem; border-radius: 1rem; color: #b4d3cf; font-size: 0.875rem }
.layers [aria-current="true"] { background: #fff; color: var(--ink); font-weight: 700 }

.lamps { min-height: 3rem }
.lamps li { padding: 0.6rem 1.1rem; border: 2px dashed #5b8a85; border-radius: 12px; color: #b4d3cf; font-weight: 700 }
.lamps .stray { --glow: #ffd479 }

.lamps .lit {
  border: 2px solid var(--glow);
  background: var(--glow);
  box-shadow: 0 0 1.5rem color-mix(in srgb, var(--glow) 50%, transparent);
  color: var(--ink);
}

.coach {
  display: flex;
  gap: 0.75rem;
  align-items: center;
  padding: 0.5rem 0.5rem 0.5rem 1rem;
  border-radius: 14px;
  background: #ffffff14;
}

.coach p { flex: 1; margin: 0; font-size: 1.1rem; font-weight: 600 }
.coach button { flex: none; background: #ffffff1f; color: #fff }
.done button { background: var(--glow); color: var(--ink) }
.done p { color: var(--glow) }
.refused p { color: #ffd479 }

.pads { display: grid; grid-template-columns: repeat(auto-fill, minmax(min(11.5rem, 45%), 1fr)); gap: 0.75rem }

.pad {
  position: relative;
  flex-direction: column;
  gap: 0.4rem;
  align-items: start;
  height: auto;
  min-height: 5.75rem;
  padding: 0.75rem;
  border: 2px solid color-mix(in srgb, var(--tone) 35%, transparent);
  border-radius: 14px;
  background: color-mix(in srgb, var(--tone) 9%, var(--ink));
  color: #fff;
  text-align: start;
  white-space: normal;
}

.pad span { color: var(--tone); font-size: 0.9rem }
.pad strong { font-size: 1.2rem }
.pad kbd { position: absolute; top: 0.4rem; right: 0.4rem; border: 0; box-shadow: none; color: inherit }
.pad.long { padding-bottom: 1.5rem; border-style: dashed }
.long kbd { top: auto; bottom: 0.4rem }
.pad.timing { background: color-mix(in srgb, var(--tone) 30%, var(--ink)) }
.idle strong { color: #b4d3cf; font-weight: 400 }
.pad.hinted { border-color: #fff; box-shadow: 0 0 0 2px #fff, 0 0 1.5rem var(--tone) }
.pad[aria-pressed="true"] { background: var(--tone); color: var(--ink) }
.pad[aria-pressed="true"] span { color: inherit }

.stage {
  display: flex;
  justify-content: space-evenly;
  align-items: end;
  gap: 20px;
  position: relative;
  min-height: var(--stage-height);
  padding: 10px 20px 16px;
  border-radius: 18px;
  background:
    linear-gradient(to top, #1d1a3c 34px, #4a4280 34px, transparent 36px),
    radial-gradient(ellipse at 50% 0, #453a7d, #262150 75%);
  user-select: none;
  -webkit-tap-highlight-color: transparent;
}

/* A finger on the stage is a peek, so it mustn't also begin a scroll or a zoom. */
.pressable { cursor: pointer; touch-action: none }

.latest { position: absolute; inset: auto 8px 5px; color: var(--faint-ink); font-size: 0.85rem; text-align: center }
.latest b { color: var(--luck) }

.station {
  display: grid;
  grid-template: "name dial" 1fr "box dial" auto / 1fr 1fr;
  column-gap: 4px;
  flex: 0 1 490px;
  min-width: 0;
}

header { grid-area: name; display: flex; flex-wrap: wrap; gap: 4px 10px; align-items: center; align-content: end; justify-content: center }
h3 { font-size: 1.3rem }
.box { grid-area: box; padding-bottom: 12px }
.dial { grid-area: dial; align-self: end; padding-bottom: 24px }

.chance { color: var(--tone); text-align: center; white-space: nowrap }
.chance b { display: inline-block; min-width: 2.7em; font-size: 1.25em; text-align: right }

.duty {
  min-width: 9.5em;
  padding: 2px 10px;
  border: 1px solid var(--tone, var(--line));
  border-radius: 99px;
  color: var(--tone, var(--faint-ink));
  font-size: 0.85rem;
  text-align: center;
  white-space: nowrap;
}

.due { background: var(--tone); color: var(--night); font-weight: 600 }

.stage {
  --floor: 34px;
  display: flex;
  justify-content: space-evenly;
  align-items: end;
  gap: 20px;
  position: relative;
  min-height: var(--stage-height);
  padding: 10px 20px 16px;
  border-radius: 18px;
  background:
    linear-gradient(to top, #1d1a3c var(--floor), #4a4280 var(--floor), transparent calc(var(--floor) + 2px)),
    radial-gradient(ellipse at 50% 0, #453a7d, #262150 75%);
  user-select: none;
  -webkit-tap-highlight-color: transparent;
}

/* While the day runs, a finger on the stage is a peek, so it mustn't also begin a scroll or a zoom. */
.pressable { cursor: pointer; touch-action: none }
.paused { touch-action: manipulation }

.practice {
  position: absolute;
  inset: 0 0 auto;
  border-radius: 18px 18px 0 0;
  background: var(--cost);
  color: var(--night);
  font-size: 0.85rem;
  font-weight: 600;
  line-height: 22px;
  text-align: center;
}

.stage:has(.practice) { padding-top: 28px }

.latest {
  position: absolute;
  inset: auto 8px 5px;
  color: var(--faint-ink);
  font-size: 0.85rem;
  text-align: center;
}

.latest b { color: var(--luck) }

.station {
  display: grid;
  grid-template: "name dial" 1fr "box dial" auto / 1fr 1fr;
  column-gap: 4px;
  flex: 0 1 490px;
  min-width: 0;
}

header {
  grid-area: name;
  display: flex;
  flex-wrap: wrap;
  gap: 4px 10px;
  align-items: center;
  align-content: end;
  justify-content: center;
}

h3 { font-size: 1.3rem }
.box { grid-area: box; padding-bottom: 12px }
.dial { grid-area: dial; align-self: end; padding-bottom: 24px }

.chance { color: var(--tone); text-align: center; white-space: nowrap }
.chance b { display: inline-block; min-width: 2.7em; font-size: 1.25em; text-align: right }

.duty {
  min-width: 9.5em;
  padding: 2px 10px;
  border: 1px solid var(--tone, var(--line));
  border-radius: 99px;
  color: var(--tone, var(--faint-ink));
  font-size: 0.85rem;
  text-align: center;
  white-space: nowrap;
}

.due { background: var(--tone); color: var(--night); font-weight: 600 }

.cats-3 { min-height: 270px }

/* Where there's no room for each dial beside its box, it goes above it. */
@media (max-width: 960px) {
  .stage:not(.cats-1) .station {
    grid-template: "name" auto "dial" auto "box" auto / minmax(0, 1fr);
    flex-basis: 160px;
    justify-items: center;
  }

  .stage:not(.cats-1) header { flex-direction: column; gap: 2px }
  .stage:not(.cats-1) .dial { width: 100%; max-width: 130px; padding: 4px 0 0 }
  .stage:not(.cats-1) .box { width: 100%; max-width: 100px }
}

@media (max-width: 700px) {
  .stage { gap: 6px; min-height: 0; padding: 8px 8px 24px; --floor: 42px }
  .stage:not(.cats-1) .box { max-width: 80px }
}

/* The words are smaller on a phone, whether it's upright or sideways. */
@media (max-width: 700px), (min-width: 560px) and (max-width: 1100px) and (max-height: 520px) {
  h3 { font-size: 1.05rem }
  .chance { font-size: 0.8rem }
  .duty { min-width: 0; padding: 1px 6px; font-size: 0.7rem }
  .latest { bottom: 2px; font-size: 0.7rem; line-height: 1.3; height: 2.6em; align-content: center }
}

/* A third of a phone is too narrow for the longest duty. Every pill has room for two lines, so that
   nothing moves when a duty changes, and the boxes give up the height that this takes. */
@media (max-width: 440px) {
  .cats-3 .duty {
    display: grid;
    align-content: center;
    width: 100%;
    min-height: 30px;
    padding-inline: 2px;
    border-radius: 10px;
    line-height: 1.15;
    white-space: normal;
  }

  .stage.cats-3 header { width: 100% }
  .stage.cats-3 .box { max-width: 68px }
}

/* stage_in_view.stet scrolls to the stage as a day starts on these screens. The controls float over
   the foot of the window, so the margin is their height and a small gap. They're up to 127 px tall. */
@media (min-width: 560px) and (max-width: 1100px) {
  .stage { scroll-margin: 4px 0 130px }
}

/* On a phone held sideways, the stage and the controls have to fit the screen together. */
@media (min-width: 560px) and (max-width: 1100px) and (max-height: 520px) {
  .stage { gap: 2.5vw; min-height: 0; padding: 6px 8px 32px; --floor: 38px }

  /* The controls take one row here, which is up to 66 px tall. */
  .stage { scroll-margin-bottom: 68px }

  /* Each dial goes back beside its box. The id outranks the rules for `.stage:not(.cats-1)` above,
     which put it on top at these widths, and would beat a plain class. */
  #stage .station {
    grid-template: "name name" auto "box dial" auto / minmax(0, 2fr) minmax(0, 3fr);
    flex-basis: 240px;
  }

  #stage header { flex-flow: row nowrap; gap: 6px }
  #stage .box { align-self: end; width: 100%; max-width: none; padding: 0 }
  #stage .dial { width: 100%; max-width: none; padding: 2px 0 6px }
}

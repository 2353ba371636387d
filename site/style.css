@import "stet/look";

@palette { color: #3f6b35; gray: warm }

:root { --font-heading: "Iowan Old Style", Palatino, Georgia, serif; }

main { position: fixed; inset: 0; display: grid; grid-template: minmax(0, 1fr) / minmax(0, 1fr) 320px; background: #f7f2e4; }
.garden { position: relative; container-type: size; background: #2b3323; }
canvas { position: absolute; inset: 0; width: 100%; height: 100%; touch-action: none; cursor: crosshair; }
.no-gpu { position: absolute; inset: 40% 1rem auto; width: fit-content; margin: 0 auto; padding: 0.3rem 0.9rem; text-align: center; background: #2b3323; color: white; pointer-events: none; }

aside { display: flex; flex-direction: column; gap: 0.9rem; padding: 1.1rem; overflow-y: auto; box-shadow: 0 0 18px #0005; z-index: 1; }
aside > * { flex: none; }
aside :is(h1, h2, p, dl, dd, ul) { margin: 0; }
h1 { font-size: 1.3rem; color: #2c5227; }
h2 { font-size: 1.05rem; }

.date { position: relative; }
.date p { position: absolute; top: 0; right: 0; font-size: 0.8rem; }
.date b { padding: 0.15rem 0.55rem; border-radius: 1rem; background: #7a3f14; color: #fffbe8; }

/* The ten years are the sections of a cane. */
.years { display: flex; gap: 2px; margin-top: 0.4rem; }
.years span { flex: 1; height: 10px; border-radius: 3px; background: linear-gradient(#9ccb5a, #4f8a35) no-repeat #e0d7bd; }

.tally { display: grid; grid-template-columns: 1fr 1fr; gap: 0.5rem; font-size: 0.8rem; color: var(--muted-foreground); }
.tally b { font: 700 1.5rem/1.1 var(--font-heading); color: var(--foreground); }
.tally .met b { color: #35702a; }
.tally .missed b { color: #b8301c; }
.next { position: sticky; bottom: 0; margin-top: auto; min-height: 2.8rem; box-shadow: 0 0.6rem 0 0.9rem #f7f2e4; }
.next:disabled { opacity: 1; background: #a3b494; }

.tools { display: flex; gap: 0.25rem; }
.tools button { flex: 1; min-width: 0; height: auto; flex-direction: column; gap: 0.1rem; padding: 0.45rem 0; font-size: 0.78rem; }
.tools svg { width: 20px; height: 20px; }
.tools small { font-size: 0.7rem; color: inherit; opacity: 0.8; }
.tools [aria-pressed="true"] { background: #dcebc3; border-color: #3f6b35; box-shadow: 0 0 0 1px #3f6b35; }

.hint, #keys { position: absolute; inset: auto 0.5rem 0.6rem; width: fit-content; margin: 0 auto; padding: 0.3rem 0.9rem; border-radius: 1rem; background: #1d2418d9; color: #fffbe8; text-align: center; pointer-events: none; }
#keys { inset: 0.6rem 0.5rem auto; }
canvas:not(:focus-visible) ~ #keys { display: none; }
canvas:focus-visible { outline: 3px solid #fffbe8; outline-offset: -3px; }
canvas:focus-visible ~ .plan { outline: 3px solid #3f6b35; outline-offset: -3px; }

/* The hints keep clear of the plan's title and stamp, which survey.css places. */
@container (aspect-ratio >= 1.15) {
  .plan ~ .hint { inset-inline: min(22cqw, 29cqh); }
}
@container (aspect-ratio >= 1.15) and (height < 550px) {
  .plan ~ .hint { bottom: 0.1rem; padding: 0.1rem 0.6rem; font-size: 0.7rem; line-height: 1.25; }
}
@container (aspect-ratio < 1.15) {
  .plan ~ #keys { top: 4cqw; }
}

/* Toasts mustn't get in the way of the next trench, so only the newest shows. */
.toasts { --toasts-inset: 0.6rem auto auto 0.6rem; color-scheme: light; }
.toasts, .toast { pointer-events: none; }
.toast button { pointer-events: auto; }
.toast:not(:first-child) { display: none; }

.goals, .legend { display: grid; padding: 0; list-style: none; }
.goals { gap: 0.4rem; }
.goals li { display: flex; gap: 0.6rem; align-items: center; margin: 0; padding: 0.5rem 0.7rem; border-radius: 8px; background: #ece5d1; }
.goals li.met { background: #dcebc3; color: #24501b; }
.goals svg { flex: none; width: 26px; height: 26px; }
.goals small { display: block; line-height: 1.3; }

.legend { grid-template-columns: repeat(2, auto); gap: 0.3rem 0.5rem; padding: 0.6rem; border-radius: 8px; background: #26252b; color: #f1ead6; font-size: 0.72rem; }
.legend li { margin: 0; white-space: nowrap; }
.legend li::before { content: ""; display: inline-block; width: 12px; height: 5px; margin: 0 4px 2px 0; border-radius: 3px; background: var(--swatch); }
.joined { --swatch: #f0b850; }
.severed { --swatch: #3fd9b0; }
.starved { --swatch: #7b6a80; }
.barrier { --swatch: #2bb3e6; }
.good { --swatch: #2e7030; }
.bad { --swatch: #f0506a; }
.at-home { --swatch: #86c440; }
.dead { --swatch: #877050; }
.next-door { --swatch: #f03a24; }
.cross { --swatch: #ff7a1a; }
.legend :is(.good, .ring, .cross)::before { box-sizing: border-box; height: 12px; margin-bottom: -2px; }
.legend .ring::before { border: 3px solid var(--swatch); border-radius: 50%; background: none; }
.legend .cross::before { clip-path: polygon(18% 0, 50% 32%, 82% 0, 100% 18%, 68% 50%, 100% 82%, 82% 100%, 50% 68%, 18% 100%, 0 82%, 32% 50%, 0 18%); }

.replay { display: flex; gap: 0.6rem; align-items: center; }
.replay input { flex: 1; min-width: 0; }

.mail { display: grid; gap: 0.6rem; font-size: 0.9rem; line-height: 1.4; color: #4b4636; }
.mail blockquote { margin: 0; padding: 0.55rem 0.75rem; border: 0; border-top: 3px solid #7fae55; background: #fffdf6; color: #2d2a20; font: italic 0.95rem/1.3 var(--font-heading); box-shadow: 0 1px 4px #0003; rotate: -0.8deg; }
.mail blockquote:nth-child(even) { rotate: 0.8deg; }
.mail .complaint { border-color: #d2492f; }
.mail cite { display: block; margin-top: 0.2rem; font: 0.72rem var(--font-sans); text-align: right; color: #6a6450; }
.again { display: grid; grid-template-columns: 1fr 1fr; gap: 0.5rem; margin-top: auto; }

aside header { display: flex; flex-wrap: wrap; gap: 0.4rem; }
aside h1 { width: 100%; }
.help, dialog.confirm { background: #f7f2e4; }
.help { width: 40rem; max-width: calc(100vw - 2rem); }
.help h3 { margin: 0 0 0.3rem; font-size: 0.95rem; }
.help p { margin: 0 0 0.8rem; }
/* This has the focus, and would scroll the help to its end if it were out of sight. */
.help button { position: sticky; bottom: 0; width: 100%; box-shadow: 0 0.8rem 0 1.2rem #f7f2e4; }
.help li { margin-bottom: 0.3rem; }
.help ul { margin: 0 0 0.8rem; padding-left: 1.2rem; }
.help .shortcuts { display: grid; grid-template-columns: 1fr 1fr; column-gap: 2rem; font-size: 0.85rem; }

/* In a tall window, the panel goes under the garden. */
@media (max-aspect-ratio: 1) {
  main { grid-template: min(88vw, 62%) minmax(0, 1fr) / minmax(0, 1fr); }
  aside { gap: 0.6rem; padding: 0.8rem; }
  .key, .mail { order: 1; }
  .next { bottom: auto; margin-top: 0; box-shadow: none; }
  .hint { bottom: 0.25rem; padding: 0.15rem 0.6rem; font-size: 0.7rem; }
}

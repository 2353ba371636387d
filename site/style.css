@import "stet/look";

@palette { color: #3f6b35; gray: warm }

:root { --font-heading: "Iowan Old Style", Palatino, Georgia, serif; }

main { position: fixed; inset: 0; display: grid; grid-template: minmax(0, 1fr) / minmax(0, 1fr) 320px; background: #f7f2e4; }
.garden { position: relative; background: #2b3323; }
canvas { position: absolute; inset: 0; width: 100%; height: 100%; touch-action: none; }
.no-gpu { position: absolute; inset: 40% 1rem auto; text-align: center; color: white; }

aside { display: flex; flex-direction: column; gap: 0.9rem; padding: 1.1rem; overflow-y: auto; box-shadow: 0 0 18px #0005; z-index: 1; }
aside > * { flex: none; }
aside :is(h1, h2, p, dl, dd, ul) { margin: 0; }
h1 { font-size: 1.3rem; color: #2c5227; }
h2 { font-size: 1.05rem; }

/* The ten years are the sections of a cane. */
.years { display: flex; gap: 2px; margin-top: 0.4rem; }
.years span { flex: 1; height: 10px; border-radius: 3px; background: linear-gradient(#9ccb5a, #4f8a35) no-repeat #e0d7bd; }

.tally { display: grid; grid-template-columns: 1fr 1fr; gap: 0.5rem; font-size: 0.8rem; color: var(--muted-foreground); }
.tally b { font: 700 1.5rem/1.1 var(--font-heading); color: var(--foreground); }
.tally .met b { color: #35702a; }
.tally .missed b { color: #b8301c; }
.next { margin-top: auto; min-height: 2.8rem; }

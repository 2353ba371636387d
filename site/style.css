@import "stet/look";

@palette { color: #3f6b35; gray: warm }

:root { --font-heading: "Iowan Old Style", Palatino, Georgia, serif; }

main { position: fixed; inset: 0; display: grid; grid-template: minmax(0, 1fr) / minmax(0, 1fr) 320px; background: #f7f2e4; }
.garden { position: relative; background: #2b3323; }
canvas { position: absolute; inset: 0; width: 100%; height: 100%; touch-action: none; }
.no-gpu { position: absolute; inset: 40% 1rem auto; text-align: center; color: white; }

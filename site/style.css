@import "stet/look";

/* A bistro's colors: bottle green, cream paper, a red awning and a slate for the specials. */
@palette { color: #1f6048; gray: warm }

:root {
  --font-heading: "Iowan Old Style", "Palatino Linotype", Palatino, Georgia, "Liberation Serif", serif;
  --radius: 8px;
  --font-size: 15px;
  --background: light-dark(#f8f3e7, #171614);
  --secondary: light-dark(#f1ebdb, #2c2a26);
  --primary-text: light-dark(#1f6048, #7fc9a8);
  --accent: light-dark(#eee8d6, #302e2a);
  --input: light-dark(#837c6c, #85817a);
  --border: light-dark(#e0d7c2, #36342f);
  --ticket: light-dark(#fff, #262522);
  --torn-edge: conic-gradient(from -45deg at bottom, #0000, #000 1deg 89deg, #0000 90deg) 50% / 14px 100%;
  --steel: linear-gradient(#d9dcdd, #8d9496);
  --awning: light-dark(#b23a2b, #8f3326);
  --slate: #202b27;
  --chalk: #f5f1e4;
  --chalk-yellow: #f3d27a;
}

p { margin-block: 0 }
h1 { font-size: 2rem }
h2 { font-family: var(--font-heading); font-size: 1.35rem }
h1, h2, h3, p, li, dd { overflow-wrap: anywhere }
.brand { font-family: var(--font-heading); font-size: 1.15rem }
.own-name { max-width: 10rem; overflow: hidden; text-overflow: ellipsis }
.field-pair { display: grid; grid-template-columns: 1fr 1fr; gap: 1rem }
.crew > li, .turned-away > li { align-items: center; gap: 0.75rem }
.money::before { content: "$" / ""; padding-inline-start: 0.5rem; color: var(--muted-foreground) }

/* A row's text is never cut off. If it needs the room, its badges and buttons go below it. */
.list > li { flex-wrap: wrap }
.list > li > div:not(.row) { min-width: 10rem }
.list > li > .row { flex: 0 1 auto; display: flex }
.list small { white-space: normal }

/* The way in */
.awning {
  height: 4.5rem;
  background: repeating-linear-gradient(90deg, var(--awning) 0 3rem, #eee3c8 3rem 6rem);
  mask:
    linear-gradient(#000 0 0) top / 100% 3rem no-repeat,
    radial-gradient(circle at 50% 0, #000 1.47rem, transparent 1.5rem) 0 3rem / 3rem 1.5rem repeat-x;
}
.doorway {
  display: grid;
  grid-template-columns: repeat(auto-fit, minmax(min(19rem, 100%), 1fr));
  gap: 2rem 4rem;
  align-items: center;
  max-width: 56rem;
  margin: min(10vh, 6vw) auto;
  padding: 1rem;
}
.pitch { display: grid; gap: 0.75rem; font-size: 1.1rem; color: var(--muted-foreground) }
.pitch svg { width: 3rem; height: 3rem; color: var(--primary-text) }
.wordmark { font: 700 2.6rem/1.1 var(--font-heading); color: var(--foreground) }
.sign-in { width: 100%; max-width: 24rem; margin-inline: auto }
.signed-out { visibility: hidden }
.sign-in-again { width: 26rem; border: 0; background: none; box-shadow: none }
.sign-in-again[open] { display: grid; gap: 1rem }
.sign-in-again > .row { order: -1 }
.sign-in-again::backdrop { background: var(--background) }
fieldset[name=code] { display: contents }

/* The slate, on which the figure that matters most is chalked up */
.slate {
  display: grid;
  gap: 0.35rem;
  padding: 1.5rem;
  border: 7px solid #8a6440;
  border-radius: 10px;
  background: radial-gradient(ellipse at 30% 10%, #ffffff14, transparent 60%), var(--slate);
  color: var(--chalk);
  text-align: center;
}
.slate .figure { font: 700 clamp(2.2rem, 9vw, 3.6rem)/1.1 var(--font-heading); color: var(--chalk-yellow) }
.slate .dish { font: italic 1.45rem/1.25 var(--font-heading) }
.eyebrow { font-size: 0.78rem; font-weight: 600; letter-spacing: 0.12em; text-transform: uppercase }

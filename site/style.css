@import "stet/look";

/* The app itself is slate blue, so that green, yellow, orange and red only ever mean a level. */
@palette { color: #2f4b6e; gray: warm }

:root {
  --font-size: 16px;
  --font-heading: "Iowan Old Style", Charter, "Bitstream Charter", Georgia, serif;
}

main.flow { max-width: 66rem; margin-inline: auto; width: 100% }
main.flow > * + * { margin-top: 1.5rem }
form.full, article form { max-width: none }
.own-name { max-width: 10rem; overflow: hidden; text-overflow: ellipsis }

/* These space their parts with a gap, and not as prose. */
:is(article, .banner, .level-tile) :is(p, h2, h3), .hint { max-width: none; margin: 0 }

/* Text that someone typed keeps its line breaks, and can't push the page wider. */
.written, .form-error { white-space: pre-line; overflow-wrap: anywhere }

/* Levels. Each has a fill, a color for text on that fill, and a pale wash. */
.level-normal { --level: #26794a; --on-level: #fff; --wash: light-dark(#e9f5ec, #14261b) }
.level-advisory { --level: #f2c230; --on-level: #2b2100; --wash: light-dark(#fdf6dc, #2b2510) }
.level-watch { --level: #f08324; --on-level: #2b1400; --wash: light-dark(#feeedd, #301f10) }
.level-warning { --level: #c22828; --on-level: #fff; --wash: light-dark(#fde9e7, #331616) }
.level-unknown { --level: var(--muted); --on-level: var(--foreground); --wash: var(--muted) }

.level-badge {
  display: inline-block;
  padding: 0.1rem 0.65rem;
  border-radius: 1rem;
  background: var(--level);
  color: var(--on-level);
  font-size: 0.8rem;
  font-weight: 600;
  text-align: center;
  white-space: nowrap;
}

.scale {
  display: grid;
  grid-template-columns: repeat(auto-fit, minmax(10rem, 1fr));
  gap: 0.75rem;
  padding: 0;
  list-style: none;
}

.level-tile {
  display: grid;
  align-content: start;
  gap: 0.35rem;
  margin: 0;
  padding: 1rem;
  border-top: 0.4rem solid var(--level);
  border-radius: var(--radius);
  background: var(--wash);
}

.level-tile[aria-current] { background: var(--level); color: var(--on-level) }
.history .level-badge { flex: none; min-width: 5.5rem }

.level-tile:has(:checked) { outline: 2px solid var(--level) }
.eyebrow { font-size: 0.78rem; font-weight: 600; letter-spacing: 0.07em; text-transform: uppercase }

.banner {
  display: flex;
  align-items: center;
  gap: clamp(1rem, 3vw, 2rem);
  padding: clamp(1rem, 3vw, 1.5rem) clamp(1rem, 3vw, 2rem);
  border-radius: calc(var(--radius) * 1.5);
  background: var(--level);
  color: var(--on-level);
}

.banner > div { display: grid; gap: 0.25rem; min-width: 0 }
.banner :is(small, time) { color: inherit }
.banner-title { font: 700 clamp(1.75rem, 5vw, 2.5rem) / 1.1 var(--font-heading) }
.banner .banner-note { margin-block: 0.4rem; padding-inline-start: 0.75rem; border-inline-start: 3px solid }
.volcano { flex: none; width: clamp(4rem, 14vw, 9rem); fill: currentColor }
.volcano :not(.filled) { opacity: 0.22 }

@media (width < 36rem) {
  .banner { position: relative }
  .volcano { position: absolute; top: 0.5rem; inset-inline-end: 1rem }
}

/* The staff's desk */
.desk-nav { display: flex; flex-wrap: wrap; gap: 0 1.5rem; border-bottom: 1px solid var(--border) }

.desk-nav a {
  padding-block: 0.5rem;
  border-bottom: 2px solid transparent;
  color: var(--muted-foreground);
  font-weight: 500;
  text-decoration: none;
  white-space: nowrap;
}

.desk-nav a[aria-current] { border-color: var(--primary); color: var(--foreground) }

/* Questions and answers */
.filters { display: flex; flex-wrap: wrap; gap: 0.5rem }
.filters > input { flex: 4 1 20rem }
.filters > select { flex: 1 1 9rem }

.entry { display: grid; gap: 0.75rem }
.entry > * { margin: 0 }
.entry time { white-space: nowrap }
.entry-foot { display: flex; align-items: center; justify-content: space-between; gap: 1rem }
.entry-foot > :not(small) { flex: none }
.entry h2 { font-size: 1.25rem; line-height: 1.3; text-wrap: pretty }
.entry h2 a { color: inherit; text-decoration: none }
.entry h2 a:hover { text-decoration: underline }

.similar {
  display: grid;
  gap: 0.4rem;
  padding: 0.85rem 1rem;
  border-radius: var(--radius);
  background: var(--muted);
}

.awaiting {
  display: flex;
  align-items: center;
  gap: 0.6rem;
  padding: 0.75rem 1rem;
  border: 1px dashed var(--input);
  border-radius: var(--radius);
}

.answer {
  display: grid;
  gap: 0.4rem;
  padding: 0.85rem 1rem;
  border-inline-start: 0.3rem solid var(--level);
  border-radius: var(--radius);
  background: var(--wash);
}

.earlier-words { border: 0; color: var(--muted-foreground); font-size: 0.9rem }
.earlier-words > summary { font-weight: 400 }
.earlier-words > div { display: grid; gap: 0.25rem; padding-inline-start: 1.3rem }

/* Writing answers */
.strip { grid-template-columns: repeat(auto-fit, minmax(8rem, 1fr)) }
.strip .level-tile { gap: 0; padding: 0.6rem 0.9rem }
.level-tile.is-missing { background: none; outline: 1px dashed var(--input); outline-offset: -1px }
.hint { display: flex; align-items: center; gap: 0.5rem; font-size: 0.9rem }
dialog input { width: 100% }
dialog [role=option] { max-width: min(26rem, 90vw); white-space: normal }
textarea { min-height: 6rem }

.workbench {
  display: grid;
  grid-template-columns: repeat(auto-fit, minmax(min(24rem, 100%), 1fr));
  align-items: start;
  gap: 1rem;
}

.ticks { display: grid; grid-template-columns: 1fr 1fr; gap: 0.5rem }
.tick { padding: 0.5rem 0.9rem; border: 2px solid var(--level); border-radius: var(--radius) }
.tick:has(:checked) { background: var(--wash) }
.tick:has(:disabled) { border-color: var(--border); color: var(--muted-foreground) }

/* Checks */
.checks { display: grid; gap: 0.5rem; margin: 0; padding: 0.75rem 0 0; border-top: 1px solid var(--border) }
.checks > li { display: flex; flex-wrap: wrap; align-items: center; justify-content: space-between; margin: 0 }
.checks > li > div { flex: 100% }
.reasons { margin: 0.15rem 0 0; padding-inline-start: 1.1rem; font-size: 0.9rem }
.reasons > li { margin: 0 }
.due-list { padding: 0; list-style: none }
.due-list > li { margin: 0 }
a.due-count { color: inherit }
.due-list h2.written { flex: 1 }
.checks label { display: flex; align-items: center; gap: 0.5rem }
.due-level { width: auto }
.caution { font-weight: 600 }
.caution svg { flex: none }
.last-check { color: var(--muted-foreground); overflow-wrap: anywhere }

/* Readiness */
.totals { grid-template-columns: repeat(auto-fit, minmax(6rem, 1fr)) }
.totals > li { padding-inline: clamp(0.6rem, 2vw, 1rem) }
.totals strong { font: 700 2rem / 1 var(--font-heading) }
.gaps > li { flex-wrap: wrap }
.gaps > li > div { flex: 1 1 15rem }
.question-link { color: inherit; font-weight: 600; text-decoration: none }
.question-link:hover { text-decoration: underline }
.gaps > li > div + .button { margin-inline-start: auto }
.count { display: grid; flex: none; width: 4rem; line-height: 1.2; text-align: center }
.count strong { font-size: 1.3rem }

td > .question-link { display: block; padding-block: 0.5rem }

.cover {
  display: inline-flex;
  align-items: center;
  justify-content: center;
  gap: 0.25rem;
  width: 5rem;
  padding-block: 0.15rem;
  border: 1px solid var(--level);
  border-radius: 1rem;
  background: var(--wash);
  font-size: 0.8rem;
}

.cover.is-missing { border: 1px dashed var(--input); background: none }

/* The stripes keep a preview from being taken for the real board. */
.preview {
  padding: 1rem;
  border-radius: var(--radius);
  background: repeating-linear-gradient(135deg, var(--muted) 0 12px, transparent 12px 24px);
}

.status-notices {
  position: fixed;
  z-index: 10;
  inset: auto 1rem 4.5rem;
  max-width: 34rem;
  margin-inline: auto;
  border-radius: var(--radius);
  background: var(--card);
  box-shadow: 0 0.25rem 1.5rem #0004;
}

.old-level { position: sticky; z-index: 10; top: 4rem }

/* These run on the browser's own clock, for a page whose script hasn't started. */
.unstarted {
  position: fixed;
  z-index: 10;
  inset: 40% 1rem auto;
  max-width: 34rem;
  margin-inline: auto;
  padding-inline: 1rem;
  border-radius: var(--radius);
  background: var(--card);
  box-shadow: 0 0.25rem 1.5rem #0004;
  visibility: hidden;
  animation: appear 0s 30s forwards;
}

.unstarted span { flex: 1 }
.unstarted + main { animation: vanish 0s 30s forwards }
.unstarted[open] { inset: auto 1rem 4.5rem }
.unstarted[open] + main { visibility: visible !important }

@keyframes appear { to { visibility: visible } }
@keyframes vanish { to { visibility: hidden } }

/* Signing in */
.sign-in { width: 100%; max-width: 24rem; margin-inline: auto }
.signed-out { visibility: hidden }
.sign-in-again { width: 26rem; border: 0; background: none; box-shadow: none }
.sign-in-again[open] { display: grid; gap: 1rem }
.sign-in-again > .row { order: -1 }
.sign-in-again::backdrop { background: var(--background) }
fieldset[name=code] { display: contents }

<style>
:root { color-scheme: only light; -webkit-text-size-adjust: 100%; text-size-adjust: 100%; }
* { box-sizing: border-box; }

/* Confetti on cream. */
body {
  margin: 0;
  color: #3b2a4d;
  font-family: system-ui, -apple-system, "Segoe UI", Roboto, sans-serif;
  background:
    radial-gradient(circle at 20% 30%, #ffd3e0 5px, transparent 6px) 0 0 / 90px 90px,
    radial-gradient(circle at 70% 75%, #c8eee2 4px, transparent 5px) 0 0 / 70px 70px,
    radial-gradient(circle at 55% 15%, #ffe7a3 4px, transparent 5px) 0 0 / 110px 110px,
    #fffaf3;
}

main { max-width: 720px; margin: 0 auto; padding: 0 3px 24px; }

/* A string of bunting. */
main::before {
  content: "";
  display: block;
  height: 32px;
  border-top: 2px solid #b79ad6;
  background:
    conic-gradient(from -30deg at 18px 100%, #f78fb3 60deg, transparent 0) 0 0 / 144px 30px,
    conic-gradient(from -30deg at 54px 100%, #ffd166 60deg, transparent 0) 0 0 / 144px 30px,
    conic-gradient(from -30deg at 90px 100%, #7fd8be 60deg, transparent 0) 0 0 / 144px 30px,
    conic-gradient(from -30deg at 126px 100%, #b79ad6 60deg, transparent 0) 0 0 / 144px 30px;
}

h1 {
  margin: 14px 8px 16px;
  color: #8a2b62;
  font: italic 700 clamp(24px, 7vw, 40px) / 1.2 Georgia, serif;
  text-align: center;
  word-break: break-word;
  overflow-wrap: anywhere;
}

.card {
  display: grid;
  grid-template-columns: repeat(5, minmax(0, 1fr));
  gap: clamp(2px, 0.5vw, 6px);
  padding: clamp(3px, 0.8vw, 10px);
  border-radius: 14px;
  background: #d9c6ee;
  font-size: clamp(12px, 3.4vw, 20px);
}

.card > * { position: relative; display: flex; }
label { cursor: pointer; touch-action: manipulation; -webkit-user-select: none; user-select: none; }
input { position: absolute; margin: 0; opacity: 0; }

span {
  display: flex;
  flex: 1;
  align-items: center;
  justify-content: center;
  min-width: 0;
  min-height: min(21vw, 120px);
  padding: 6px 1px;
  border-radius: 10px;
  background: #fff;
  line-height: 1.2;
  text-align: center;
  word-break: break-word;
  overflow-wrap: anywhere;
}

.wide span { font-size: 0.88em; letter-spacing: -0.02em; }

/* A mark is dark as well as pink, so that seeing it doesn't depend on color. */
input:checked + span, .free span { background: #b83273; color: #fff; }
.free span { font-weight: 700; }
input:focus-visible + span { outline: 3px solid #3b2a4d; }

/* The page is about 175 by 225 mm, which fits both A4 and Letter. */
@page { size: portrait; margin: 12mm; }
@media print {
  * { -webkit-print-color-adjust: exact; print-color-adjust: exact; }
  body { background: none; }
  main { width: 175mm; max-width: 100%; padding: 0; }
  h1 { margin: 4mm 0; font-size: calc(26pt * var(--paper-size) / 100); }
  .card { gap: 1.5mm; padding: 2mm; font-size: 13pt; }
  .card span { min-height: 35mm; padding: 1mm; font-size: calc(1em * var(--paper-size, 100) / 100); }
}
</style>

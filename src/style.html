<style>
body { max-width: 56rem; margin: 2rem auto; padding: 0 1rem; font-family: Georgia, serif; line-height: 1.4; color: #000; background: #fff }
header { border-bottom: 2px solid; margin-bottom: 1.5rem }
header p, h1 { margin: 0.3rem 0 }
h2 { font-size: 1.1rem; margin: 1.2rem 0 0.3rem }
section { break-inside: avoid }
.misfits { border: 2px solid; padding: 0 1rem; margin: 1rem 0 }
.glyphs { position: absolute }
.staff { display: block; width: 100% }
.staff line { stroke: #000; stroke-width: 0.9 }
.staff .stem { stroke-width: 1.2 }
.staff text { font: 11px sans-serif; text-anchor: middle; fill: #444 }
.staff .triplet { font: italic 12px serif; fill: #000 }
.cards { display: grid; grid-template-columns: 1fr 1fr; gap: 0.8rem }
.cards section { border: 1px dashed; padding: 0.8rem 1rem }
.cards h2 { font-size: 1.3rem; margin: 0.4rem 0 }
.cards p { margin: 0; font-size: 0.8rem; color: #444 }
dl { display: grid; grid-template-columns: auto 1fr; gap: 0.3rem 0.8rem; margin: 0; font-size: 0.85rem }
dt { font-weight: bold }
dd { margin: 0; font-family: sans-serif }
.beat { display: inline-block; border-bottom: 1px solid #888; margin: 0 0.5em 0.2em 0 }
@page { margin: 15mm }
@media print { body { max-width: none; margin: 0; padding: 0 } }
</style>

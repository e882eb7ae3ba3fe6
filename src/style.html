<style>
svg { font-family: Georgia, "DejaVu Serif", serif; fill: #2b2620 }
.paper { fill: #efe8d8 }
.panel { fill: #fdfaf2 }
.title { font-size: 32px }
.heading { font-size: 17px }
.note { font-size: 14px; fill: #6b6252 }
.tooth { fill: #cfa23c }
.worn { fill: #b3531f }
.rim { fill: none; stroke: #cfa23c }
.engraved { fill: #6b4e10; text-anchor: middle }
.arm { fill: #8994a1 }
.pallet { fill: #566270 }
.pin { fill: #2b2620 }
.rod { stroke: #c4bba8 }
.bob { fill: #a39a87 }
.small { font-size: 12px; text-anchor: middle }
.count { font-size: 24px; text-anchor: middle }
.dial { fill: #fff; stroke: #cfa23c; stroke-width: 3 }
.mark { stroke: #2b2620 }
.needle { fill: #1f3f77 }
.locked { fill: #4d5f8f }
.pushing { fill: #2e8257 }
.dropping { fill: #d1690f }
.lamp { font-size: 21px; text-anchor: middle }
.lit { fill: #fff }
.unlit { fill: #8b8270 }
.skip { fill: #b01e1e }
.playhead { stroke: #2b2620; stroke-width: 3 }
</style>

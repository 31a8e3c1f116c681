<style>
text { font-family: "DejaVu Sans Mono", Menlo, Consolas, monospace; fill: #1c2530 }
.bold { font-weight: bold }
.middle { text-anchor: middle }
.end { text-anchor: end }
.faint { fill: #5d6977 }
.pale { fill: #fff }
.page { fill: #fff }
.frame { fill: #cbd2da; stroke: #39434f; stroke-width: 1.5 }
.slot { fill: #f8f9fa; stroke: #dde1e6 }
.device { fill: #e3e7ec; stroke: #39434f; stroke-width: 1.5; rx: 3px }
.outside { fill: #f8f9fa; stroke: #39434f; stroke-width: 1.5; stroke-dasharray: 6 3; rx: 3px }
.port { fill: #f8f9fa; stroke: #9aa5b1; rx: 2px }
.power { fill: #fdf0e4; stroke: #e9c9ab }
.data { fill: #e9f2fb; stroke: #b7cfe8 }
.wire { fill: none; stroke: currentColor; stroke-width: 2; stroke-linejoin: round }
.hidden { stroke-dasharray: 4 3 }
.ring { fill: #fff; stroke: currentColor; stroke-width: 1.5 }
.tag { fill: currentColor; rx: 3px }
g:hover .wire { stroke-width: 5 }
.power0 { color: #c2361d }
.power1 { color: #96620a }
.power2 { color: #b0246f }
.power3 { color: #5c3a26 }
.power4 { color: #d95f00 }
.power5 { color: #7d0c22 }
.data0 { color: #1a62c0 }
.data1 { color: #0b7f68 }
.data2 { color: #7042bd }
.data3 { color: #44546a }
.data4 { color: #3f7d14 }
.data5 { color: #101f6b }
</style>

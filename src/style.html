<style>
text { font-family: "DejaVu Sans Mono", Menlo, Consolas, monospace; fill: #1c2530 }
.bold { font-weight: bold }
.middle { text-anchor: middle }
.end { text-anchor: end }
.faint { fill: #5d6977 }
.pale { fill: #fff }
.page { fill: #fff }
.frame { fill: #39434f }
.slot { fill: #f8f9fa; stroke: #dde1e6 }
.device { fill: #e3e7ec; stroke: #39434f; stroke-width: 1.5; rx: 3px }
.port { fill: #f8f9fa; stroke: #9aa5b1; rx: 2px }
.power { fill: #fdf0e4; stroke: #e9c9ab }
.data { fill: #e9f2fb; stroke: #b7cfe8 }
</style>

<style>
text { font-family: Helvetica, Arial, 'Liberation Sans', sans-serif; font-size: 16px; fill: #26323b }
path { stroke-linejoin: round }
.small { font-size: 12.5px }
.large { font-size: 30px; font-weight: bold }
.status { font-size: 20px; font-weight: bold }
.advancing { fill: #1a66a3 }
.retreating { fill: #c2410c }
.paused { fill: #6b5a4b }
.middle { text-anchor: middle }
.end { text-anchor: end }
.tick { fill: none; stroke: #77808a }
.ice { fill: #f4fbff }
.blue { fill: #bfe2f6 }
.layer { fill: none; stroke: #3d86b8; stroke-width: 1.1; stroke-opacity: .6 }
.surface { fill: none; stroke: #2c6f9e; stroke-width: 6 }
.rubble { fill: #c4a277 }
.marked { stroke: #fff; stroke-width: 1.5 }
.name { font-size: 14px; font-weight: bold; text-anchor: middle; stroke: #fff; stroke-width: 3; stroke-linejoin: round; paint-order: stroke }
.trail { fill: none; stroke-width: 1.5; stroke-opacity: .7 }
.old { stroke-opacity: .4 }
.post { fill: #3a2412; stroke: #fff; stroke-width: 1 }
.tether { fill: none; stroke: #3a2412 }
.sign rect { fill: #fff6dc; stroke: #3a2412 }
.sign text { font-size: 13px; font-weight: bold; text-anchor: middle }
.note text { font-size: 18px; font-weight: bold }
.on-rock text { fill: #fff }
.leader { fill: none; stroke: #ffe9b8 }
.ridge text { fill: #ffe9b8; text-anchor: middle }
.dates { font-weight: bold }
.plot { fill: none; stroke-width: 2 }
.cursor { stroke: #e08600; stroke-width: 2 }
</style>

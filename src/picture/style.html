<style>
svg { font: 13px "Helvetica Neue", Arial, "Liberation Sans", sans-serif; fill: #1e293b }
polyline, path { fill: none; stroke-linejoin: round }
.ordinary { color: #c2410c }
.timed { color: #0f766e }
.solid { fill: currentColor }
.page { fill: #f1efe9 }
.card { fill: #fff; stroke: #dcd8cc; rx: 10px }
.title { font-size: 26px; font-weight: 700 }
.heading { font-size: 19px; font-weight: 700 }
.large { font-size: 15px }
.small { font-size: 11px }
.bold { font-weight: 700 }
.quiet { fill: #5b6779 }
.alarm { fill: #b91c1c }
.middle { text-anchor: middle }
.end { text-anchor: end }
.sideways { writing-mode: vertical-rl }

.sky { fill: #f0f6fb }
.floor { fill: #475569 }
.mark { fill: #fff }
.rail { fill: #eab308; stroke: #a16207 }
.obstacle { fill: #d9cdb8; stroke: #998866 }
.steel { fill: #1e293b }
.cable, .lifter { stroke: #1e293b; stroke-width: 1.6 }
.plumb { stroke: #94a3b8; stroke-dasharray: 3 4 }
.target { fill: none; stroke: #64748b; stroke-dasharray: 4 3 }
.trail { stroke: currentColor; stroke-width: 1.2; opacity: .3 }
.glass { fill: #7dd3fc; fill-opacity: .65; stroke: #0369a1; stroke-width: 1.5 }
.glint { stroke: #fff; stroke-width: 2; stroke-linecap: round }
.broken { fill: #fecaca; fill-opacity: .85; stroke: #b91c1c; stroke-width: 1.5 }
.crack { stroke: #b91c1c }

.plot { fill: #f8fafc; stroke: #e2e8f0 }
.axis { stroke: #cbd5e1 }
.cursor { stroke: #1e293b }
.curve { stroke: currentColor; stroke-width: 2 }
.filled { fill: currentColor; fill-opacity: .3 }
.stopped { opacity: .09 }
.pulse { opacity: .3 }
.alone { stroke: #334155; stroke-width: 1.3 }
.gate { fill: #e2e8f0; stroke: #e2e8f0; stroke-width: 8 }
.handle { stroke: #1e293b; stroke-width: 4 }
</style>

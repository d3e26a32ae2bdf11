<style>
text { font: 12px 'Helvetica Neue', Arial, 'Liberation Sans', sans-serif; fill: #33404d }
.title { font-size: 24px; font-weight: bold; fill: #16222e }
.summary { font-size: 14px }
.heading { font-size: 14px; font-weight: bold; fill: #16222e }
.small { font-size: 11px; fill: #5d6b79 }
.strong { font-weight: bold }
.middle { text-anchor: middle }
.end { text-anchor: end }
.page { fill: #fff }
.band { fill: #f5f7f9 }
.grid { stroke: #e0e5ea }
.zero { stroke: #7b8794 }
.measured { fill: #b5d8ec; fill-opacity: 0.85; stroke: #7fb3d3; stroke-width: 0.6 }
.unmeasured { fill: url(#hatch); stroke: #7fb3d3; stroke-width: 0.6 }
.area { font-size: 11px; fill: #0d4f78; text-anchor: middle }
.area-plate { fill: #c0deef }
.curve { fill: none; stroke: #0f6aa3; stroke-width: 2.5; stroke-linecap: round }
.curve.guessed { stroke-dasharray: 2 5 }
.estimate-outline { fill: none; stroke: #66727f; stroke-width: 1.3; stroke-dasharray: 4 3 }
.catch-up-outline { fill: none; stroke: #d9640f; stroke-width: 1.8 }
.cut-mark { fill: none; stroke: #33404d; stroke-width: 1.3 }
.cut-amount { font-size: 11px; text-anchor: middle }
.cut-amount-plate { fill: #fff }
.actual-reading { fill: #16222e }
.estimated-reading { fill: #fff; stroke: #16222e; stroke-width: 1.2 }
.billed { fill: #9aa5b1 }
.billed-estimate { fill: #e6eaee; stroke: #66727f; stroke-dasharray: 4 3 }
.billed-catch-up { fill: #ee8a3c }
.billed, .billed-catch-up { stroke: #fff; stroke-width: 0.5 }
.used { fill: #0f6aa3 }
.used-unmeasured { fill: url(#hatch); stroke: #0f6aa3 }
.amount { font-size: 10.5px; text-anchor: middle }
.amount.fair { fill: #0d4f78; font-weight: bold }
.badge { font-size: 11px; font-weight: bold; fill: #fff; text-anchor: middle }
.catch-up-badge { fill: #c4560a }
.catch-up-leader { stroke: #c4560a; stroke-dasharray: 1 3 }
.meter-badge { fill: #6b4fa3 }
.meter-leader { stroke: #6b4fa3; stroke-dasharray: 5 3 }
.note { font-size: 13px }
</style>
<defs>
<pattern id="hatch" width="6" height="6" patternUnits="userSpaceOnUse" patternTransform="rotate(45)">
<rect width="6" height="6" fill="#e8f3fa"/><rect width="2" height="6" fill="#a9d0e7"/>
</pattern>
</defs>

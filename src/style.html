<style>
  text { font: 13px sans-serif; fill: #25364d }
  .heading { font-size: 24px; font-weight: bold }
  .title { font-size: 15px; font-weight: bold }
  .units, .tick { font-size: 11px; font-weight: normal; fill: #5b6d85 }
  .page { fill: #fbfcfe }
  .panel { fill: #e6f0fa }
  .grid { stroke: #fbfcfe }
  .line { fill: none; stroke-width: 1.5; stroke-linejoin: round }
  .flown { stroke: #1d4e89; stroke-opacity: 0.8 }
  .x { stroke: #12a08c }
  .y { stroke: #a678de }
  .z { stroke: #1d4e89 }
  .straight { stroke: #8496ad; stroke-dasharray: 4 4 }
  .cloud { fill: white; stroke: #a9bdd6 }
  .start { fill: white; stroke: #1d4e89; stroke-width: 2 }
  .end { fill: #1d4e89 }
  .speed { color: #e0455a }
  .acceleration { color: #f5b027 }
  .dots { stroke: currentColor; stroke-linecap: round }
  .dots.speed { stroke-width: 9 }
  .dots.acceleration { stroke-width: 5 }
  .limit { stroke: currentColor; stroke-dasharray: 6 4 }
  .mark { fill: currentColor }
</style>

<style>
  .straight { fill: none }
  .join { stroke: #25364d; stroke-opacity: 0.6 }
  .join.float { stroke-dasharray: 2 3 }
  .position.land { fill: #25364d; stroke: white }
  .position.float { fill: none; stroke: #12a08c; stroke-width: 2 }
  .name { font: 11px monospace }
</style>

/* The wheel is anodized black, so it keeps these colors in light and dark. */
.wheel { display: block; width: 100%; max-width: 22rem; margin-inline: auto; print-color-adjust: exact }
text { fill: white; font-weight: 600; text-anchor: middle; dominant-baseline: central }

.rim { fill: none; stroke: #565c78; stroke-width: 6; stroke-dasharray: 3.5 3.5 }
.plate { fill: #1b1e30; stroke: #565c78; stroke-width: 5 }
.hub { fill: #2b3049; stroke: #565c78; stroke-width: 1.5 }
.axle { fill: #0a0b14 }
.slot-number { fill: #a9b0cf; font-size: 13px }

.vacant { fill: #0a0b14; stroke: #3a405c; stroke-width: 2 }
.pane { fill: oklch(0.38 0.09 var(--hue)); stroke: #565c78; stroke-width: 2; transition: fill 0.4s }
.glint { fill: none; stroke: #fff5; stroke-width: 0.06; stroke-linecap: round }
.needed .pane { fill: oklch(0.58 0.19 var(--hue)); stroke: white; filter: drop-shadow(0 0 7px oklch(0.7 0.2 var(--hue))) }
.changing { fill: none; stroke: #fbbf24; stroke-width: 2.5; stroke-dasharray: 6 5 }

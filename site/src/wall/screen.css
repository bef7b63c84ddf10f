@media (width < 36rem) {
  .tools { display: grid; grid-template-columns: repeat(3, 1fr); width: 100% }
}

/* A finger scrolls the page, unless there's something for it to draw or drag. */
.draws { cursor: crosshair; touch-action: none }
.holds { touch-action: none }

.grid path, .fine, .selection, .handle { vector-effect: non-scaling-stroke }
.grid { stroke: #d6c49c }
.fine { fill: none; stroke: white; stroke-width: 2px; stroke-dasharray: 5 3 }
.selection { fill: transparent; stroke: #0a7cff; stroke-width: 3px; cursor: move }
.handle { fill: white; stroke: #0a7cff; stroke-width: 2px; cursor: crosshair }

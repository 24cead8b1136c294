.drawing { display: block; width: 100%; padding: 6% 10%; background: var(--sediment) }

path, ellipse {
  fill: #f1e4c8;
  stroke: #4a3526;
  stroke-width: 1.5;
  stroke-linejoin: round;
  stroke-linecap: round;
}

.enamel { fill: #fffaf0 }
.hollow { fill: #7a5a40 }
.line { fill: none; stroke-width: 1; opacity: 0.55 }

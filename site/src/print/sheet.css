.cut-out { display: block; width: 100%; background: white; }
.cut { fill: none; stroke: var(--ink); stroke-width: 0.2; }

@media print {
  .cut-out { width: 258mm; }
}

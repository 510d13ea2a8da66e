.times text { fill: var(--muted-foreground); font-size: 12px; text-anchor: middle }
.times .day { fill: var(--foreground); font-weight: 600 }

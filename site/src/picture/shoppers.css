.shopper { transition: translate 0.6s ease-in-out; pointer-events: none }
.shadow { fill: #5b4426; opacity: 0.13 }
.head { fill: #4a3a32 }
.hat { fill: #f3e0a6; stroke: #b99a55; stroke-width: 0.09 }
.bag { fill: #b98a52 }

/* The clothes are muted, which leaves the strong colors to the awnings. */
.outfit-0 .shoulders { fill: #7f95ad }
.outfit-1 .shoulders { fill: #c48576 }
.outfit-2 .shoulders { fill: #8ba583 }
.outfit-3 .shoulders { fill: #faf5ea }
.outfit-4 .shoulders { fill: #a58bab }

@media (prefers-reduced-motion: reduce) {
  .shopper { transition: none }
}

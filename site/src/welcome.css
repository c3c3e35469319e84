.welcome { display: grid; gap: 2rem; align-content: center; max-width: 64rem; min-height: 100dvh; margin-inline: auto; padding: 1rem }
@media (min-width: 50rem) {
  .welcome { grid-template-columns: minmax(0, 1fr) 24rem; gap: 1rem 2rem }
  .banner { align-content: center }
  .how-it-works { grid-column: 1 / -1 }
  h1 { font-size: 2.5rem }
}

.banner > svg { width: 100% }
polyline { fill: none; stroke-width: 6; stroke-linecap: round; stroke-linejoin: round }
.first { stroke: #3ecf8e }
.second { stroke: #ff7b72 }
.gap { stroke: #fcd116; stroke-dasharray: 0.1 12 }
circle { fill: #0c3b2a; stroke: #fff; stroke-width: 3 }
text { fill: #fff; font-size: 14px; font-weight: 600; text-anchor: middle }

.how-it-works { display: grid; gap: 1.5rem 2rem; grid-template-columns: repeat(auto-fit, minmax(14rem, 1fr)); margin-top: 2rem; padding: 0; list-style: none }
.how-it-works li { display: grid; gap: 0.4rem; align-content: start; margin: 0 }
.how-it-works h2 { display: flex; gap: 0.5rem; align-items: center; color: var(--primary-text) }

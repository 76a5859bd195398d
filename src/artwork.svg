<style>
  text { font: 13px system-ui, sans-serif; fill: #51647a }
  .title { font-size: 26px; font-weight: 700; fill: #14233a }
  .lead { font-size: 15px }
  .heading { font-size: 15px; font-weight: 700; fill: #14233a }
  .small { font-size: 11px }
  .middle { text-anchor: middle }
  .end { text-anchor: end }
  .tag { font-size: 34px; font-weight: 700; text-anchor: middle; fill: #b0126b; stroke: #fff; stroke-width: 9px; stroke-linejoin: round; paint-order: stroke }
  .trail { fill: none; stroke: #b0126b; stroke-opacity: .4; stroke-width: 9; stroke-linejoin: round }
  .followed { font-weight: 700; fill: #b0126b }
  .outline { fill: none; stroke: #b0126b; stroke-width: 1.5 }
  .rule { fill: none; stroke: #d5dee8 }
  .turns { fill: none; stroke: #e8691f; stroke-width: 2.5; stroke-linejoin: round }
  .still { fill: none; stroke: #7a8a9e; stroke-width: 2; stroke-dasharray: 5 4 }
  .panel { fill: #e6edf4 }
  .snow { fill: none; stroke: #fff; stroke-width: 2; stroke-linecap: round }
  .way { fill: none; stroke: #7a8a9e; stroke-width: 1.5; stroke-linejoin: round }
</style>
<defs>
  <pattern id='ice' width='100' height='173.205' patternUnits='userSpaceOnUse'>
    <rect width='100' height='174' fill='#cddeed'/>
    <path d='M50 0V28.9L0 57.7V115.5L50 144.3V174M50 28.9L100 57.7V115.5L50 144.3' fill='none' stroke='#b8cde1' stroke-width='3'/>
  </pattern>
  <!-- The tile and the belly have no fill of their own, so they take the bird's tint. -->
  <g id='penguin'>
    <path d='M0-55L47.6-27.5V27.5L0 55L-47.6 27.5V-27.5Z' fill-opacity='.75'/>
    <path d='M-20 43q8-9 17 0zM3 43q9-9 17 0z' fill='#17202e' stroke='#17202e' stroke-width='3' stroke-linejoin='round'/>
    <path d='M0-46C12-46 18-37 19-26C30-15 37 4 36 23L28 13C28 33 16 41 0 41S-28 33-28 13L-36 23C-37 4-30-15-19-26C-18-37-12-46 0-46Z' fill='#17202e'/>
    <ellipse cy='12' rx='21' ry='26'/>
    <ellipse cx='-5' cy='8' rx='11' ry='16' fill='#fff' fill-opacity='.25'/>
    <path d='M-17-27Q-18-15-8-13Q-13-20-17-27ZM17-27Q18-15 8-13Q13-20 17-27Z' fill='#ffd24a'/>
    <circle cx='-7' cy='-32' r='2.6' fill='#fff'/>
    <circle cx='7' cy='-32' r='2.6' fill='#fff'/>
    <path d='M-4-27H4L0-17Z' fill='#ff9a3c'/>
  </g>
  <g id='ring' fill='none'>
    <circle r='54' stroke='#fff' stroke-width='14'/>
    <circle r='54' stroke='#b0126b' stroke-width='8'/>
  </g>
  <path id='arrow' d='M-3-17H3V3H10L0 18L-10 3H-3Z' fill='#1b2f5b'/>
</defs>

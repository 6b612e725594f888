<svg xmlns="http://www.w3.org/2000/svg" viewBox="-12 -12 24 24">
  <circle r="11.5" fill="#b5302a"/>
  <circle r="8.5" fill="none" stroke="#7d1d19"/>
  <text y="5" text-anchor="middle" font-family="Georgia, serif" font-size="15" font-weight="bold" fill="#fbf4e2">9</text>
</svg>

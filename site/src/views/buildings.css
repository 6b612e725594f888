.building { stroke: var(--ink); stroke-width: 1.2; stroke-linejoin: round; stroke-linecap: round }

.wall { fill: #f3e3bb }
.stone { fill: #d8c59a }
.white { fill: #fffdf5 }
.dark { fill: #3c3833 }
.slate { fill: #64798f }
.tile { fill: #c47a58 }
.copper { fill: #7fb09c }
.brass { fill: #e3bc62 }
.leaf { fill: #739a5d }
.glass { fill: #cfe4e2; stroke-width: 0.9 }
.line { fill: none }
.bold { fill: none; stroke-width: 2.2 }
.beam { fill: #ffe08a; stroke: none; opacity: 0.7 }
.mist { stroke: #bcc6c9; stroke-width: 4.5; opacity: 0.9 }

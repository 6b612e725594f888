.chart {
  padding: 0.15rem;
  background: radial-gradient(#8a6a2b26 1px, #0000 1.2px) 0 0 / 12px 12px, #f1e8cd;
}

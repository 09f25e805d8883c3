.reading { padding: clamp(1.25rem, 4vw, 2.5rem); text-align: center }
.code { font-size: clamp(2.75rem, 12vw, 4rem); line-height: 1.3 }
input { height: 3.75rem; font-size: 2rem; font-variant-numeric: tabular-nums; text-align: center }
.primary { width: 100%; min-height: 3rem; font-size: 1.05rem }
.row { justify-content: center }

p { max-width: none; margin: 0 }
.stack { min-width: 0 }
.outcome { font-weight: 600 }
.strays { display: flex; align-items: center; justify-content: space-between; gap: 1rem }

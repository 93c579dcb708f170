.contract-panel { display: grid; grid-template-columns: minmax(0, 1fr); gap: 0.9rem; padding: 1.25rem 1.5rem }
header { display: flex; flex-wrap: wrap; justify-content: space-between; align-items: start; gap: 0.5rem 1rem }
h2 { margin: 0; font: 600 1.45rem/1.3 var(--font-heading); overflow-wrap: anywhere }
p { margin: 0 }
.summary { max-width: none }

@media (max-width: 40rem) {
  .contract-panel { padding: 1rem }
}

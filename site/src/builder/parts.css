section { display: grid; grid-template-columns: minmax(0, 1fr); gap: 0.6rem }
h3 { margin: 0; font: bold 1.05rem var(--font-heading) }
button { min-height: 2.25rem; touch-action: manipulation }
button[aria-disabled="true"] { opacity: 0.4; cursor: not-allowed }

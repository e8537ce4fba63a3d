.questions { display: contents }
.questions :global(dialog) { overflow-wrap: anywhere }
.questions :global(.confirm-buttons) { flex-wrap: wrap }

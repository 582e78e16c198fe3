.ledger > li { align-items: center }
.earned { min-width: 6.5rem; margin-inline-start: auto; text-align: end }
.earned:not(.muted) { font-weight: 600 }

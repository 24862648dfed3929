.salvage { grid-column: 1 / -1; display: flex; z-index: 1; }

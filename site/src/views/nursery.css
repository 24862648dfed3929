.eggs { display: grid; grid-template-columns: repeat(4, minmax(0, 1fr)); gap: 0.5rem; }

.egg, .cross {
  display: flex;
  flex-direction: column;
  align-items: stretch;
  justify-content: start;
  gap: 0.3rem;
  padding: 0.5rem;
  border-radius: 0.6rem;
  background: #fffcf4;
  box-shadow: inset 0 0 0 1px #cdb892;
  text-align: start;
}

.egg[aria-pressed="true"], .cross { background: #e6f3f1; box-shadow: inset 0 0 0 3px var(--primary); }
.cross { grid-column: span 2; }
.cross :global(.ideal) { max-width: 10.5rem; }
.choice { flex: 1 1 16rem; }

@media (max-width: 44rem) {
  .eggs { grid-template-columns: repeat(2, minmax(0, 1fr)); }
}

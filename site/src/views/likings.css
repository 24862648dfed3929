.likings { display: block; }
mark { padding: 0 0.15em; border-radius: 0.2em; color: var(--ink); background: #f7dc8e; font-weight: 700; }
.title { display: flex; align-items: center; justify-content: space-between; color: var(--primary); }

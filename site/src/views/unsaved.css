/* It has its own colors, since it's shown on both paper and velvet. */
.unsaved { padding: 0.3rem 0.7rem; border-radius: 0.5rem; color: #fff; background: #8f2410; font-size: 0.85rem; }

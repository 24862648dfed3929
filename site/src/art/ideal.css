.ideal { display: block; width: 100%; border-radius: 0.4rem; background: #0b4552; will-change: transform; }

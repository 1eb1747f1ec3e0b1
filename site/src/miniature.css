canvas { width: 100%; max-width: 5.1rem; height: auto; }

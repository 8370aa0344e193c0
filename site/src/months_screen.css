.months { display: grid; gap: 0.75rem; padding: 0; list-style: none }

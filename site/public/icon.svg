<svg xmlns="http://www.w3.org/2000/svg" viewBox="0 0 32 32"><circle cx="16" cy="16" r="12" fill="#ecb356" stroke="#ecb356" stroke-width="7.5" stroke-linecap="round" stroke-dasharray="0 6.283"/><circle cx="16" cy="16" r="7.5" fill="none" stroke="#9c470e" stroke-width="2.5"/></svg>

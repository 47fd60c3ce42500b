<svg xmlns="http://www.w3.org/2000/svg" viewBox="0 0 32 32"><rect width="32" height="32" rx="7" fill="#231a35"/><path d="M7 24 5 9l7 6 4-9 4 9 7-6-2 15z" fill="#f0c24f"/></svg>

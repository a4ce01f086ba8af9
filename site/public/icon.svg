<svg xmlns="http://www.w3.org/2000/svg" viewBox="0 0 32 32"><rect width="32" height="32" rx="7" fill="#27285f"/><path d="M2 25Q9 22 16 7Q23 22 30 25Q16 30 2 25Z" fill="#f0a449"/><path d="M16 7Q23 22 30 25Q24 27 18 27.5C23 22 14 16 16 7Z" fill="#b5542f"/></svg>

<svg xmlns="http://www.w3.org/2000/svg" viewBox="0 0 32 32"><rect width="32" height="32" rx="6" fill="#07060d"/><path d="M16 29c9 0 8-12 0-26-8 14-9 26 0 26" fill="#ffa947"/><path d="M16 27c4.5 0 4-6 0-14-4 8-4.5 14 0 14" fill="#fffae2"/></svg>

<svg xmlns="http://www.w3.org/2000/svg" viewBox="0 0 32 32"><rect width="32" height="32" rx="7" fill="#1b2539"/><path d="M7 15h18v13H7z" fill="#cfc3b2"/><path d="M3 16 9 5h14l6 11z" fill="#b5533f"/><path d="M12 28v-6a4 4 0 0 1 8 0v6z" fill="#ffb92e"/></svg>

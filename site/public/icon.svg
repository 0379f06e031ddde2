<svg xmlns="http://www.w3.org/2000/svg" viewBox="0 0 32 32"><rect width="32" height="32" rx="7" fill="#0c1617"/><path d="M16 4C20 11 24 15 24 20a8 8 0 0 1-16 0c0-5 4-9 8-16Z" fill="#4dff9a"/></svg>

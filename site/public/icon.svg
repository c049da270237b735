<svg xmlns="http://www.w3.org/2000/svg" viewBox="0 0 32 32"><rect width="32" height="32" rx="7" fill="#16233a"/><path d="M4 26V18l6 8V6l18 20z" fill="#ff8a63"/></svg>

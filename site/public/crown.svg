<svg xmlns="http://www.w3.org/2000/svg" viewBox="-20 -32 40 40"><path d="M-14 0 -18-20-8-11 0-25 8-11 18-20 14 0Z" fill="#e0a92e"/></svg>

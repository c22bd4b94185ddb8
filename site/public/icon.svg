<svg xmlns="http://www.w3.org/2000/svg" viewBox="-20 -20 40 40"><circle r="19" fill="#f4f2ff"/><g fill="#1b1830" stroke="#ffc933" stroke-width="3"><circle cx="-7" cy="-2" r="4"/><circle cx="7" cy="-2" r="4"/></g><path d="M-3 4h6l-3 7z" fill="#1b1830"/></svg>

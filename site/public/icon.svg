<svg xmlns="http://www.w3.org/2000/svg" viewBox="-12 -12 24 24"><rect x="-12" y="-12" width="24" height="24" rx="4" fill="#fffdf7"/><path d="M0 0L9.4-3.4A10 10 0 1 0 7.7 6.4Z"/></svg>

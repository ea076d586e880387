<svg xmlns="http://www.w3.org/2000/svg" viewBox="0 0 16 16"><path d="M1 15C1 6 6 1 15 1c0 9-5 14-14 14" fill="#6aaa3c"/></svg>

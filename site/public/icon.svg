<svg xmlns="http://www.w3.org/2000/svg" viewBox="0 0 32 32"><circle cx="16" cy="16" r="15" fill="#b3312a"/><g fill="none" stroke="#fbe9d8" stroke-width="2" stroke-linecap="round" stroke-linejoin="round"><circle cx="16" cy="16" r="11" opacity=".5"/><path d="M10 16h12m-5-5 5 5-5 5"/></g></svg>

<svg xmlns="http://www.w3.org/2000/svg" viewBox="0 0 32 32"><rect width="32" height="32" rx="7" fill="#191428"/><path d="M19 0l3 21H0" fill="none" stroke="#ffd67e" stroke-width="5" stroke-linejoin="bevel"/><path d="M18 28l11-12" stroke="#fff" stroke-width="3" stroke-linecap="round"/></svg>

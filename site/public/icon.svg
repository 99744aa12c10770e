<svg xmlns="http://www.w3.org/2000/svg" viewBox="0 0 32 32"><rect width="32" height="32" rx="7" fill="#1f5f4f"/><path d="M9 6v20" stroke="#e0a890" stroke-width="1.5"/><path d="m14 17 4 4 7-10" fill="none" stroke="#fbf7ee" stroke-width="3" stroke-linecap="round" stroke-linejoin="round"/></svg>

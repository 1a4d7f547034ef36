<svg xmlns="http://www.w3.org/2000/svg" viewBox="0 0 32 32"><rect width="32" height="32" rx="7" fill="#1b2733"/><path d="M5 9h13M18 16h9" stroke="#f7b23b" stroke-width="5"/><path d="M5 16h7M5 23h18" stroke="#7f97ad" stroke-width="5"/><path d="M18 4v16" stroke="#fff" stroke-width="1.5"/></svg>

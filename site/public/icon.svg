<svg xmlns="http://www.w3.org/2000/svg" viewBox="0 0 32 32"><circle cx="22" cy="12" r="9" fill="#8fdc5a"/><circle cx="11" cy="21" r="6" fill="#ffd04d"/><circle cx="4" cy="27" r="3.5" fill="#62bdff"/><circle cx="24" cy="10" r="2.5" fill="#10261f"/></svg>

.until { display: block }

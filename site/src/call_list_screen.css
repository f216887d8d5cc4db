.search { width: 12rem }
.calls { display: block; padding: 0; list-style: none }
.divider { padding-block: 2rem 0.75rem }
.divider:first-child { padding-top: 0 }
.declined a { color: inherit; font-weight: 600; text-decoration: none }

.stars { color: #8f94c2; line-height: 1; white-space: nowrap; }
.earned { color: var(--taxi); }

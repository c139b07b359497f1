.stars { color: #00000026; font-size: var(--star-size, 1.3rem); line-height: 1; white-space: nowrap }
.earned { color: #f0a500 }

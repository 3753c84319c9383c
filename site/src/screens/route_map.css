.stack { --gap: 0.6rem; font-size: 1rem }
button.street { flex-wrap: wrap; row-gap: 0; justify-content: start; width: 100%; height: auto; min-height: 2.8rem; padding-block: 0.3rem; background: #3a2547 }
button.street:enabled:hover { background: #5c3a73 }
.street b { font-family: var(--font-heading) }
.street small { margin-left: auto; color: var(--brass) }

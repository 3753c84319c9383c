.jaw { transition: translate 300ms ease-out }
.door-growling .jaw { translate: 0 4px; animation: gnash 120ms linear infinite alternate }
.door-sulking .jaw, .door-chewing .jaw { translate: 0 14px; transition-duration: 60ms }
.door-chewing .jaw { animation: chew 280ms ease-in-out infinite alternate }

@keyframes gnash { to { transform: translate(0.5px, 0.8px) } }
@keyframes chew { to { transform: translate(1px, -1.8px) } }

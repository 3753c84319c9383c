.pleased { animation: bounce 450ms ease-in-out infinite alternate }
.cross { animation: fume 900ms ease-in-out infinite alternate }

@keyframes bounce { from { transform: scale(1.03, 0.96) } to { transform: translateY(-2px) } }
@keyframes fume { from { transform: skewX(-2deg) } to { transform: skewX(2deg) } }

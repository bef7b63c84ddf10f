.underdrawing { opacity: 0.28; filter: grayscale(1) }

@media (prefers-reduced-motion: no-preference) {
  .wet { animation: paint 0.9s 0.45s backwards }
}

@keyframes paint { from { opacity: 0 } }

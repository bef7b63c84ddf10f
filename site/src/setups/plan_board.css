.plan { --slide: 0.45s }
.painting { transition: opacity 0.3s }
.painting.faded { opacity: 0.78 }

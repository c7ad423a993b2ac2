.portrait { display: block; width: 100%; height: auto; overflow: visible }

.outline { fill: #3a2b27; stroke: #3a2b27; stroke-width: 4; stroke-linejoin: round }
.shadow { fill: #3a2b27; opacity: 0.13 }
.white { fill: #fffcf6 }
.ear { fill: #e6a39f; opacity: 0.85 }
.nose { fill: #e08c8c; stroke: #e08c8c; stroke-width: 2.5; stroke-linejoin: round }
.iris { stroke: #241b1b; stroke-width: 1.5 }

.crease, .mouth, .whiskers { fill: none; stroke-linecap: round; stroke-linejoin: round }
.crease { stroke: #17100f; stroke-width: 1.7; opacity: 0.45 }
.mouth { stroke: #3a2b27; stroke-width: 1.7 }
.whiskers { stroke: #3a2b27; stroke-width: 1; opacity: 0.55 }
.dark-face .mouth, .dark-face .whiskers { stroke: #c4b2ab }

.portrait .eye { animation: blink 7s infinite }
.tail { transform-origin: 40px 178px }
.portrait:hover .tail { animation: swish 1.4s ease-in-out infinite }

@keyframes blink { 0%, 3%, 100% { scale: 1 1 } 1.5% { scale: 1 0.1 } }
@keyframes swish { 50% { rotate: 8deg } }

@media (prefers-reduced-motion: reduce) {
  .portrait .eye, .portrait:hover .tail { animation: none }
}

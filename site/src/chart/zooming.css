#chart-frame { container-type: size }
#chart-frame :global(.zoomable-frame) { background: radial-gradient(var(--edge) 1px, transparent 1.2px) 0 0 / 18px 18px }

@media (width < 60rem) {
  /* The frame takes every swipe, so it leaves a third of the window to scroll the page by. */
  #chart-frame { display: grid; grid-template: minmax(0, 1fr) / minmax(0, 1fr); flex: 0 1 66.6svh; min-height: 0 }
}

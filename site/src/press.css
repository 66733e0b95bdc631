/* A finger can scroll or zoom the page from a button. One that slides along the button, in a
   direction that the page can't scroll, is still pressing it. */
button { touch-action: pan-y pinch-zoom }

@container not scroll-state(scrollable: top) { button { touch-action: pan-down pinch-zoom } }
@container not scroll-state(scrollable: bottom) { button { touch-action: pan-up pinch-zoom } }
@container not scroll-state(scrollable: y) { button { touch-action: pinch-zoom } }

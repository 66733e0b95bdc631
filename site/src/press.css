/* A finger can scroll or zoom the page from a button. The page doesn't scroll sideways, so one that
   slides along the button is still pressing it. */
button { touch-action: pan-y pinch-zoom }

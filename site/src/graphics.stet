// The browser's graphics can restart, as when a driver crashes. It then gives each canvas back
// empty, and one that's painted only when something changes would stay so.
import browser

// Call this once for every canvas. It lasts as long as the `on.mount` that calls it.
pub fn repaint_when_wiped(canvas: HTMLCanvasElement, repaint: later nonblocking fn()) {
  canvas.on_contextrestored(_ => repaint())
}

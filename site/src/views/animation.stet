import browser
import ../paint/surface { Surface }

// A canvas that fills its parent. At each frame it's wiped, and handed to `on.frame` to paint.
pub view Animation(on.frame: Surface) {
  fn animate(canvas: HTMLCanvasElement) {
    loop {
      if Surface.fresh(canvas) is some(surface) { await on.frame(surface) }
      _ = await Window.next_frame()
    }
  }

  <canvas class="animation" aria-hidden="true" on.mount={await animate(element)}></canvas>
}

// The canvases behind everything else, which are repainted only when they change.
import browser
import ../paint/scenery { paint_sand, paint_sky }
import ../paint/surface { Surface }

// The most that the sky darkens in a millisecond, so that the sun is seen to sink.
const fading_rate = 0.0003

pub view Sky(darkness: F64) {
  var sun_room = 0

  fn follow_room(strip: HTMLElement) {
    @sun_room = strip.client_height
    ResizeObserver(_ => @sun_room = strip.client_height).observe(strip)
  }

  fn follow(canvas: HTMLCanvasElement) {
    var shown = darkness, size = (0, 0), room = 0, last_frame = 0.0
    loop {
      now = await Window.next_frame()
      most = (now - last_frame) * fading_rate
      last_frame = now
      if shown == darkness and size == size_of(canvas) and room == @sun_room { continue }
      shown = darkness.clamp(shown - most, shown + most)
      size = size_of(canvas)
      room = @sun_room
      if Surface.fresh(canvas) is some(surface) { paint_sky(surface, shown, F64(room)) }
    }
  }

  <canvas class="backdrop" aria-hidden="true" on.mount={await follow(element)}></canvas>
  <div class="sun-room" on.mount={follow_room(element)}></div>
}

pub view Sand() {
  <canvas class="backdrop" aria-hidden="true" on.mount={keep_sand_painted(element)}></canvas>
}

fn keep_sand_painted(canvas: HTMLCanvasElement) {
  ResizeObserver(_ => if Surface.fresh(canvas) is some(surface) { paint_sand(surface) })
    .observe(canvas)
}

fn size_of(canvas: HTMLCanvasElement) -> (Int, Int) { (canvas.client_width, canvas.client_height) }

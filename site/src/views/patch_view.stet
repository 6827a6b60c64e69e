import browser
import ../figure/pose { Pose }
import ../paint/patch { paint_patch }
import ../paint/surface { Surface }
import ../rules/anatomy { Dot }
import ../rules/bird { Bird }

// A canvas that shows one bird as it is at `time`.
pub view Patch(bird: Bird, time: Int, dots: List<Dot>, plumage: F64) {
  fn animate(canvas: HTMLCanvasElement) {
    loop {
      if Surface.fresh(canvas) is some(surface) {
        paint_patch(surface, Pose(bird, time), dots, plumage)
      }

      _ = await Window.next_frame()
    }
  }

  <canvas class="patch" aria-hidden="true" on.mount={await animate(element)}></canvas>
}

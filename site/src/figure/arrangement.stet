// How a flock shares out the sand. Each bird gets an equal cell, which holds its patch and a tag
// with its name and buttons. Sizes are in sixteenths of a rem, which are pixels unless the warden
// has enlarged the text.
import ../rules/levels { FlockSize }
import ./pose { patch_above, patch_below, patch_width }

// These match views/flock.css.
const tag_height_below = 40
const tag_width_beside = 100

pub data Area { width: Size, height: Size }

pub table Arrangement | columns: Int | is_tag_beside: Bool {
  one_column          | 1            | false
  two_columns         | 2            | false
  three_columns       | 3            | false
  one_wide_column     | 1            | true
  two_wide_columns    | 2            | true
}

pub fn Arrangement.rows(self, birds: FlockSize) -> Int {
  claim (result - 1) * @columns < birds <= result * @columns

  birds.ceil_div(@columns)
}

pub fn Arrangement.cell(self, birds: FlockSize, sand: Area) -> Area {
  claim result.width * @columns <= sand.width and result.height * @rows(birds) <= sand.height

  Area { width: sand.width / @columns, height: sand.height / @rows(birds) }
}

pub fn Arrangement.patch(self, birds: FlockSize, sand: Area) -> Area {
  claim result.width * @columns <= sand.width and result.height * @rows(birds) <= sand.height

  cell = @cell(birds, sand)
  if @is_tag_beside {
    return Area { ..cell, width: max(0, cell.width - tag_width_beside) }
  }

  Area { ..cell, height: max(0, cell.height - tag_height_below) }
}

fn Arrangement.fits_tag(self, birds: FlockSize, sand: Area) -> Bool {
  cell = @cell(birds, sand)
  cell.width >= 160 and cell.height >= if @is_tag_beside { 60 } else { tag_height_below }
}

// In a smaller patch than this, a bird's dots begin to run together.
fn Arrangement.is_ample(self, birds: FlockSize, sand: Area) -> Bool {
  patch = @patch(birds, sand)
  patch.width >= 220 and patch.height >= 64
}

fn Arrangement.is_playable(self, birds: FlockSize, sand: Area) -> Bool {
  patch = @patch(birds, sand)
  patch.width >= 160 and patch.height >= 48 and @fits_tag(birds, sand)
}

fn Arrangement.bird_scale(self, birds: FlockSize, sand: Area) -> F64 {
  patch = @patch(birds, sand)
  min(F64(patch.width) / patch_width, F64(patch.height) / (patch_above + patch_below))
}

// The sand is never shorter than this, even if the page then has to scroll.
pub table least_height(birds: FlockSize, width: Size) -> Int {
  _ | 0..=259   => 88 * birds
  _ | 260..=319 => 60 * birds
  _ | 320..=519 => 88 * birds.ceil_div(2)
  _ | _         => 60 * birds.ceil_div(2)
}

fn usual(birds: FlockSize, sand: Area) -> Arrangement {
  is_upright = 5 * sand.height >= 4 * sand.width
  if is_upright {
    return if birds <= 3 { :one_column } else { :one_wide_column }
  }

  if birds <= 4 { :two_columns } else { :three_columns }
}

pub fn arrange(birds: FlockSize, sand: Area) -> Arrangement {
  claim never panics

  // Sand that's as large as any of these gives every bird a patch of at least 220 by 64.
  claim if (sand.width >= 320 and sand.height >= 384)
      or (sand.width >= 440 and sand.height >= 312)
      or (sand.width >= 640 and sand.height >= 192) {
    result.patch(birds, sand).width >= 220 and result.patch(birds, sand).height >= 64
  }

  // Where the birds have to be smaller they never become specks, and each tag still has its room.
  claim if sand.width >= 160 and sand.height >= least_height(birds, sand.width) {
    result.patch(birds, sand).width >= 160
      and result.patch(birds, sand).height >= 48
      and result.fits_tag(birds, sand)
  }

  first_choice = usual(birds, sand)
  if first_choice.is_ample(birds, sand) { return first_choice }
  ample = Arrangement.all.filter(choice => choice.is_ample(birds, sand))
  playable = Arrangement.all.filter(choice => choice.is_playable(birds, sand))
  choices = if ample.is_empty() { playable } else { ample }
  choices.max_by(choice => choice.bird_scale(birds, sand)) else first_choice
}

// Which screen is up. Each has what it shows, so no evening or practice is left lying behind one.
import ../rules/evening { Evening }
import ../rules/practice { Choices, Practice }
import ./showing { Showing }

// What a flock belongs to.
pub type Session = evening(Evening) | practice(Practice)

pub type Screen =
  | title
  | flock(Session)
  | replay(Session)
  | log(Evening)
  | choices(Choices)
  | summary(Practice)

pub fn Screen.is_practice(self) -> Bool {
  match self {
    :choices(_) | :flock(:practice(_)) | :replay(:practice(_)) | :summary(_) => true
    :title | :flock(:evening(_)) | :replay(:evening(_)) | :log(_) => false
  }
}

pub var current = Screen.title
pub var is_guide_open = false

// The flock that's being watched or replayed, if there is one.
pub live showing: Showing? = match @current {
  :flock(:evening(evening)) | :replay(:evening(evening)) => Showing.of_evening(evening)
  :flock(:practice(practice)) | :replay(:practice(practice)) => Showing.of_practice(practice)
  else => none
}

pub fn show(take screen: Screen) { @current = screen }

pub fn open_guide() { @is_guide_open = true }

pub fn close_guide() { @is_guide_open = false }

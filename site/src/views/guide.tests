import test_tabs { css, role, wait }
import ../warden { open_first_round }

with test_tabs

test "reading the guide costs no time" {
  tab = open_first_round()
  wait(500ms)
  tab.click("Field guide")
  wait(5s)
  tab.press("escape")
  expect tab.texts(css(".stakes")) == ["for 23 s more"]
  wait(2s)
  expect tab.texts(css(".stakes")) == ["for 21 s more"]
}

test "the guide points out the actor's slip as it dashes" {
  tab = open_first_round()
  tab.click("Field guide")
  tab.click(role(:tab, each("Trailing wing", "Stiff leg", "Bowed neck")))
  expect tab.texts(css("figcaption")) == ["Hurt", "Acting"]
  wait(2200ms)
  expect tab.texts(css("figcaption")) == ["Hurt", "There’s the slip"]
}

test "each tab warns that a pivot is no slip" {
  tab = open_first_round()
  tab.click("Field guide")
  tab.click(role(:tab, each("Trailing wing", "Stiff leg", "Bowed neck")))
  expect tab.texts(css(".lesson .warning")) == [
    "Every bird’s dots bunch together as it swings round to face you. "
      + "That’s no slip: the moment to watch comes just after.",
  ]
}

test "the slider fades the feathers" {
  tab = open_first_round()
  tab.click("Field guide")
  canvas = css("figure:first-child canvas")
  box = tab.bounding_box(canvas)

  // This is on the bird's back, well away from any dot.
  (x, y) = (box.width / 2.0 - box.height * 0.14, box.height * 0.46)
  for (percent, least, most) in [("100", 255, 255), ("50", 120, 150), ("0", 0, 0)] {
    tab.type("Feathers", percent)
    wait(300ms)
    expect least <= tab.color_at(canvas, x, y).a <= most
  }
}

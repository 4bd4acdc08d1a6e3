import test_tabs { BrowserTab, TestColor, css, wait }
import ./player { open_reef, press_each, sideways_phone, status, trail, whereabouts }

with test_tabs

// Returns some pixels from all over the canvas, which tell one view from another.
fn glimpse(tab: BrowserTab) -> List<TestColor> {
  wait(2s)
  box = tab.bounding_box(css("canvas"))
  List.filled_by(
    24,
    i => tab.color_at(
      css("canvas"),
      box.width * (0.25 + 0.1 * F64(i % 6)),
      box.height * (0.1 + 0.25 * F64(i / 6)),
    ),
  )
}

fn hold(tab: BrowserTab, keys: Str) {
  held = keys.split('+').list()
  for key in held { tab.key_down(key) }
  for _ in 0..24 { tab.key_repeat(held[held.size - 1]) }
  for key in held.reversed() { tab.key_up(key) }
}

test "a held key looks up as far as the surface, and a swim brings the view back" {
  set_time_limit(120s)
  tab = open_reef("/?reef=12", size: sideways_phone, is_calm: true)
  wait(2s)
  before = tab.screen()
  hold(tab, each("pageup", "shift+up"))
  at_surface = glimpse(tab)
  expect tab.color_at(css("canvas"), 5.0, 5.0).g > 200
  expect tab.screen() == before and tab.is_disabled("Restart")
  expect whereabouts(tab) == "A pufferfish that spells SEA, in cave 1 of 5"

  tab.scroll_by(css("canvas"), 0.0, -9000.0)
  expect glimpse(tab) == at_surface

  // Zooming out and in again shows where the camera belongs.
  tab.press("right")
  after_swim = glimpse(tab)
  press_each(tab, "/ /")
  expect after_swim != at_surface and after_swim == glimpse(tab)
  expect tab.is_enabled("Restart")
  tab.press("left")
  expect tab.is_disabled("Restart")
}

test "a held key looks down as far as the floor, and no farther" {
  set_time_limit(120s)
  tab = open_reef("/?reef=12", size: sideways_phone, is_calm: true)
  wait(2s)
  tab.scroll_by(css("canvas"), 0.0, 9000.0)
  at_floor = glimpse(tab)
  hold(tab, "pageup")
  hold(tab, each("pagedown", "shift+down"))
  expect glimpse(tab) == at_floor and tab.is_disabled("Restart")
  tab.press("pageup")
  expect glimpse(tab) != at_floor
}

test "each press moves the view by half the canvas's height" {
  set_time_limit(120s)
  (key, share) = each(("pageup", -0.5), ("shift+up", -0.5), ("pagedown", 0.5), ("shift+down", 0.5))
  tab = open_reef("/?reef=12", size: sideways_phone, is_calm: true)
  wait(2s)
  tab.scroll_by(css("canvas"), 0.0, -400.0)
  before = glimpse(tab)
  tab.press(key)
  tab.press(key)
  expect glimpse(tab) != before
  tab.scroll_by(css("canvas"), 0.0, -2.0 * share * tab.bounding_box(css("canvas")).height.round())
  expect glimpse(tab) == before
}

test "the keys don't move the view while it's zoomed out, or leave it moved afterward" {
  set_time_limit(120s)
  tab = open_reef("/?reef=12", size: sideways_phone, is_calm: true)
  wait(2s)
  close_up = glimpse(tab)
  tab.press("/")
  overview = glimpse(tab)
  tab.press(each("pageup", "shift+down"))
  expect glimpse(tab) == overview and overview != close_up
  tab.press("/")
  expect glimpse(tab) == close_up
}

test "looking around leaves a hint, and lets a swim go on" {
  set_time_limit(120s)
  tab = open_reef()
  press_each(tab, "? pageup shift+up pagedown shift+down")
  expect status(tab) == "Hint: make PLAN." and tab.is_disabled("Undo")
  press_each(tab, "n up right right right right")
  for key in ["l", "pageup", "shift+down"] { tab.press(key) }
  wait(1s)
  expect trail(tab) == "PAN PA PAL"
}

test "the help lists the keys for looking, in a small window too" {
  set_time_limit(120s)
  tab = open_reef()
  tab.click("Help")
  expect tab.texts(css(".how-to-play dt"))[4..8] == ["Look up", "Look up", "Look down", "Look down"]
  expect tab.texts(css(".how-to-play dd"))[4..8] == ["Page Up", "Shift ↑", "Page Down", "Shift ↓"]
  tab.resize(667, 320)
  expect tab.has_text(
    css(".how-to-play"),
    "Page Up or Page Down, or hold Shift with the up and down arrows",
  )
}

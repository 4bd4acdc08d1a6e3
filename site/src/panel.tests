import test_tabs { BoundingBox, BrowserTab, css, wait }
import ./player {
  WindowSize, is_helped, open_reef, press_each, sideways_phone, stars_in, status, upright_phone,
}

with test_tabs

const phones = [upright_phone, sideways_phone]

// Each is in the window, and none lies over another.
fn expect_in_view(boxes: [BoundingBox], phone: WindowSize) {
  for i, box in boxes {
    expect box.x >= 0.0 and box.x + box.width <= F64(phone.width)
    expect box.y >= 0.0 and box.y + box.height <= F64(phone.height)
    expect not boxes[..i].any(other => other.overlaps(box))
  }
}

fn expect_room_to_play(tab: BrowserTab, phone: WindowSize) {
  wait(1s)
  expect tab.is_visible("Turn back") and not tab.overflows_horizontally(css("html"))
  expect tab.bounding_box(css("canvas")).height >= 0.5 * F64(phone.height)
  expect_in_view(tab.bounding_boxes(css("button, .sonar p, .tally, .helped")), phone)
  expect_in_view(tab.bounding_boxes(css("canvas, .panel, .tray")), phone)
}

test "a small window can open the whole chart, which isn't help" {
  set_time_limit(120s)
  phone = each(phones)
  tab = open_reef("/?reef=12", size: phone)
  tab.click("Chart")
  wait(1s)
  expect tab.texts(css("dialog .gate")) == [
    "Shell I, up to 4",
    "Current exactly 6",
    "Shell P, up to 3",
    "Current exactly 5",
    "Shell W, up to 4",
  ]
  expect tab.texts(css("dialog .letters"))
    == ["D I R pearl", "E I L T W", "E P T Y", "G N P", "M P R W"]
  parts = tab.bounding_boxes(css("dialog .gate, dialog .tile, dialog button"))
  expect_in_view(parts, phone)
  dialog = tab.bounding_box(css("dialog"))
  expect parts.all(box => box.y + box.height <= dialog.y + dialog.height)
  tab.press("m")
  tab.click("Close")
  expect not is_helped(tab) and tab.is_disabled("Restart") and tab.count(css("dialog")) == 0
}

test "a large window has the chart in its panel, and no button for it" {
  set_time_limit(120s)
  tab = open_reef()
  expect tab.is_visible("Open sea") and not tab.is_visible("Chart")
}

test "with Sonar and its offer showing, a phone's canvas keeps half of its height" {
  set_time_limit(120s)
  phone = each(phones)
  tab = open_reef("/?reef=12", size: phone)
  tab.click("Swell to SEAM")
  tab.click("Shrink to SEA")
  tab.click("Sonar")
  expect stars_in(tab, ".reading") == "2 of 3 stars"
  expect tab.texts(css(".sonar p")) == ["19 changes to go", "2 Undos to SEA for"]
  expect_room_to_play(tab, phone)
  tab.click("Turn back")
  expect tab.texts(css(".sonar p")) == ["19 changes to go"] and tab.is_disabled("Undo")
}

test "a phone's canvas keeps half of its height with Sonar, a long name and a long message" {
  set_time_limit(120s)
  phone = each(phones)
  tab = open_reef(each("/?reef=abyssal-10000", "/?reef=2027-03-01"), size: phone)
  tab.press(".")
  for _ in 0..4 { press_each(tab, "{tab.texts(css(".offer")).size}") }
  expect status(tab).size >= 45
  expect_room_to_play(tab, phone)
}

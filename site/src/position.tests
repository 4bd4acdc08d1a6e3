import ./level { course_for }
import ./plan { gap }
import ./sketches { fish_at, sketch_dive }

test "a letter that's left in a gate counts only if any word has room to swallow it" {
  cave = Cave { left: 1, right: 9, shelf: 1, floor: 4, gate: gap(3), gate_left: 3 }
  (top_row, has_room) = each(("##.....###", false), ("##......##", true), ("#......###", true))
  dive =
    sketch_dive("..........\n###_e_####\n{top_row}\n#.......o#\n##########", fish_at("PLANT", 1, 3))
  expect (course_for(:become("PLANET".bytes), cave, dive) is not none) == has_room
  expect Position.of(dive, [cave]).chambers[0].letters == (if has_room { "EO" } else { "O" }).bytes
}

import test_tabs { TestColor, wait }
import ../helpers { color_at, open_lot }
import ../motion/vector { heading }

with test_tabs

// Gus's head is tied so high that it holds him straight.
const rigged_row: Text = `{"members":[{"name":"Gus","color":"red","settings":{"fan":100,"rig":{`
  + `"clips":["head"],"strings":[{"x":0,"y":-364},null,{"x":90,"y":-140}]}}}]}`

test "a clip, a balloon and a peg show by day, by night and in the air view" {
  tab = open_lot()
  tab.store(:local, "lineup", rigged_row.replace(`{"x":90,"y":-140}`, "null"))
  match each("day", "night", "air") {
    "night" => tab.set_dark_mode(true)
    "air" => tab.click("Show the air")
    else => {}
  }

  wait(3s)
  pale_wood = TestColor { r: 243, g: 207, b: 142, a: 255 }

  // The clip turns with the top of his head, which flops either way.
  expect any step in 0..64 {
    at = heading(F64(step) * 0.1) * 34.0
    color_at(tab, 0, at.x, at.y - 364.0, seats: 1) == pale_wood
  }

  expect color_at(tab, 0, 78.0, -412.0, seats: 1) == TestColor { r: 240, g: 69, b: 58, a: 255 }
  expect color_at(tab, 0, 134.0, 69.0, seats: 1) != pale_wood
  tab.store(:local, "lineup", rigged_row)
  wait(300ms)
  expect color_at(tab, 0, 134.0, 69.0, seats: 1) == pale_wood
}

const phone = Frame {
  width: 390,
  height: 488,
  hidden: [Area { left: 0, top: 0, width: 390, height: 110 }],
}

fn wish(seat: Int, left: Int, top: Int, width: Size, height: Size = 26) -> Bubble {
  remark = Remark { seat, words: "Hi", starts_at: 0.0 }
  Bubble { remark, area: Area { left, top, width, height } }
}

fn tops(bubbles: [Bubble]) -> List<Int> { bubbles.map(bubble => bubble.area.top) }

// This goes by the edges, and shares nothing with the code.
fn expect_readable(bubbles: [Bubble], frame: Frame) {
  for index, bubble in bubbles {
    a = bubble.area
    expect a.left >= 0 and a.left + a.width <= frame.width
    expect a.top >= 0 and a.top + a.height <= frame.height
    for other in bubbles[..index] {
      b = other.area
      across = min(a.left + a.width, b.left + b.width) - max(a.left, b.left)
      down = min(a.top + a.height, b.top + b.height) - max(a.top, b.top)
      expect across <= 0 or down <= 0
    }
  }
}

test "wherever seven bubbles want to be, frame after frame, each has its own room in the picture" (
  width: u8,
  height: u8,
  frames: [[(i8, i8, u8); 7]; 3],
) {
  frame = Frame { ..phone, width: 4 * Int(width), height: 4 * Int(height) }
  var bubbles = List<Bubble>()
  for places in frames {
    wishes = List.filled_by(7, seat => {
      (x, y, length) = places[seat]
      wish(seat, 3 * Int(x), 3 * Int(y) + 200, 60 + Int(length))
    })

    bubbles = arrange(wishes, bubbles, frame)
    expect bubbles.size == 7
    expect_readable(bubbles, frame)
  }
}

test "there's room for the seventh, though the others leave gaps that are just too small" {
  frame = Frame { width: 100, height: each(320..=340) }
  height = frame.tallest_bubble()
  wishes = List.filled_by(7, seat => wish(seat, 0, (2 * height - 1) * (seat % 6) + height - 1, 100))
  expect_readable(arrange(wishes, [], frame), frame)
}

test "on a phone, even seven of the widest bubbles stay in the sky, whole and in sight" {
  bubbles = arrange(List.filled_by(7, seat => wish(seat, 55 * seat - 110, 280, 280)), [], phone)
  expect tops(bubbles) == [280, 254, 228, 202, 176, 150, 124]
  expect bubbles.all(bubble => bubble.area.width == 280 and bubble.area.height == 26)
}

test "a bubble with room to itself follows its dancer, and one that has given way holds still" {
  first = arrange([wish(0, 0, 280, 150), wish(1, 50, 280, 150)], [], phone)
  expect tops(first) == [280, 254]
  expect tops(arrange([wish(0, 0, 300, 150), wish(1, 160, 290, 150)], first, phone)) == [300, 254]
}

test "with no sky to spare, a bubble goes down and not behind the hint" {
  expect tops(arrange([wish(0, 0, 100, 150), wish(1, 50, 120, 150)], [], phone)) == [110, 136]
}

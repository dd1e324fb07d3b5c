// Finds room in the picture for each speech bubble. Everything here is in whole CSS pixels.
import ../gossip { Remark }
import ../rules/waves { seat_count }

pub data Area { left: Int, top: Int, width: Size, height: Size }

// The picture's size, and the parts of it that the title, a hint, a button or a notice floats over.
pub data Frame { width: Size, height: Size, hidden: List<Area> = [] }

pub data Bubble { remark: Remark, area: Area, has_given_way: Bool = false }

pub fn pixels(length: F64) -> Int { length.round().to_int_clamped() }

// One bubble can rule out nearly twice its height for another. At this height, there's room for the
// last one wherever the rest are.
pub fn Frame.tallest_bubble(self) -> Size { @height / (2 * seat_count - 1) }

spec fn is_inside(area: Area, frame: Frame) -> Bool {
  0 <= area.left <= frame.width - area.width and 0 <= area.top <= frame.height - area.height
}

spec fn are_apart(a: Area, b: Area) -> Bool {
  a.left + a.width <= b.left
    or b.left + b.width <= a.left
    or a.top + a.height <= b.top
    or b.top + b.height <= a.top
}

// Each wish is a bubble where it would be by itself, and earlier ones have first choice. `before`
// is what this gave for the last frame.
pub fn arrange(wishes: [Bubble], before: [Bubble], frame: Frame) -> List<Bubble> {
  claim result.size == wishes.size
  claim every i, bubble in result {
    identical(bubble.remark, wishes[i].remark)
      and bubble.area.width == min(wishes[i].area.width, frame.width)
      and bubble.area.height == min(wishes[i].area.height, frame.tallest_bubble())
      and is_inside(bubble.area, frame)
  }

  claim every later in 0..result.size {
    every earlier in 0..later { are_apart(result[earlier].area, result[later].area) }
  }

  var placed = List<Bubble>()
  for wish in wishes {
    home = wish.area.moved_inside(frame)

    // One that has given way holds still, so that it can be read while the others sway.
    last = before.first_where(bubble => bubble.remark == wish.remark and bubble.has_given_way)
    wanted = min(last?.area.top else home.top, home.top)
    area = find_room(home, wanted, placed.map(bubble => bubble.area), frame)
    placed.push(Bubble { ..wish, area, has_given_way: area != home })
  }

  placed
}

fn Area.moved_inside(self, frame: Frame) -> Area {
  (width, height) = (min(@width, frame.width), min(@height, frame.tallest_bubble()))
  Area {
    left: @left.clamp(0, frame.width - width),
    top: @top.clamp(0, frame.height - height),
    width,
    height,
  }
}

fn Area.overlaps_any(self, others: [Area]) -> Bool {
  others.any(other => {
    @left < other.left + other.width
      and other.left < @left + @width
      and @top < other.top + other.height
      and other.top < @top + @height
  })
}

// Moves a bubble straight up or down until it's clear. It would rather cover the sky than the
// dancers, and either of those than be hidden.
fn find_room(home: Area, wanted: Int, taken: [Area], frame: Frame) -> Area {
  var tops: List<Int> = [wanted, 0]
  for other in taken + frame.hidden {
    tops.push(other.top - home.height)
    tops.push(other.top + other.height)
  }

  spots = tops.map(top => Area { ..home, top })
  clear = spots.filter(
    spot => 0 <= spot.top <= frame.height - spot.height and not spot.overlaps_any(taken)
  )
  clear.min_by(
    spot => (spot.overlaps_any(frame.hidden), spot.top > home.top, (spot.top - wanted).abs())
  ) else panic("the bubbles are short enough that there's always room")
}

// Finds room in the picture for each speech bubble. Everything here is in whole CSS pixels.
import ../gossip { Remark }
import ../rules/waves { seat_count }

pub data Area { left: Int, top: Int, width: Size, height: Size }

pub data Frame { width: Size, height: Size }

pub data Bubble { remark: Remark, area: Area }

pub fn pixels(length: F64) -> Int { length.round().to_int_clamped() }

// One bubble can rule out nearly twice its height for another. At this height, there's room for the
// last one wherever the rest are.
pub fn Frame.tallest_bubble(self) -> Size { @height / (2 * seat_count - 1) }

spec fn is_inside(area: Area, frame: Frame) -> Bool {
  0 <= area.left <= frame.width - area.width and 0 <= area.top <= frame.height - area.height
}

spec fn are_apart(a: Area, b: Area) -> Bool {
  a.left + a.width <= b.left
    or b.left + b.width <= a.left
    or a.top + a.height <= b.top
    or b.top + b.height <= a.top
}

// Each wish is a bubble where it would be by itself.
pub fn arrange(wishes: [Bubble], frame: Frame) -> List<Bubble> {
  claim result.size == wishes.size
  claim every i, bubble in result {
    identical(bubble.remark, wishes[i].remark)
      and bubble.area.width == min(wishes[i].area.width, frame.width)
      and bubble.area.height == min(wishes[i].area.height, frame.tallest_bubble())
      and is_inside(bubble.area, frame)
  }

  claim every later in 0..result.size {
    every earlier in 0..later { are_apart(result[earlier].area, result[later].area) }
  }

  wishes.map(wish => Bubble { ..wish, area: wish.area.moved_inside(frame) })
}

fn Area.moved_inside(self, frame: Frame) -> Area {
  (width, height) = (min(@width, frame.width), min(@height, frame.tallest_bubble()))
  Area {
    left: @left.clamp(0, frame.width - width),
    top: @top.clamp(0, frame.height - height),
    width,
    height,
  }
}

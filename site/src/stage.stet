// The show as it runs: the row, and the loop that moves and draws it.
import browser
import ./coach
import ./gossip { Gossip, Remark }
import ./hands
import ./meter { Meter }
import ./motion/body { tick_seconds }
import ./motion/lot { Lot }
import ./motion/vector { Vector }
import ./picture/bubbles
import ./picture/camera { Camera }
import ./picture/layout { Area, Bubble, Frame, pixels }
import ./picture/scene { Showing }
import ./picture/sky { Hour }
import ./reach { Target }
import ./roster
import ./rules/anatomy { Neck }
import ./rules/rig { End, Place, Spot }
import ./rules/settings { Settings }
import ./rules/waves { Seat }
import ./sound
import ./tools
import ./viewing

// A hidden tab gets no frames, so a long gap counts as a short one.
const longest_frame_seconds = 0.1
const seconds_to_stand = 3.0

var row = Lot()
var order = roster.order
pub var meters = List<Meter>()
pub var chatter = Gossip()
var speech = List<Bubble>()

pub live is_hello_waiting = @row.dancers.get(roster.chosen_seat)?.waiting_hello is not none

// This trails the number of dancers, so that the camera glides when one comes or goes.
var seats_in_view = F64(roster.members.size)

// Time that has passed, but is too little for a tick.
var seconds_owed = 0.0

pub fn run(canvas: HTMLCanvasElement) {
  // A show that starts paused would otherwise be a row of heaps.
  follow_roster()
  if viewing.is_paused { advance(seconds_to_stand) }
  var last_frame = await Window.next_frame()
  loop {
    now = await Window.next_frame()
    seconds = min((now - last_frame) / 1000.0, longest_frame_seconds)
    last_frame = now
    follow_roster()
    @seats_in_view += (F64(roster.members.size) - @seats_in_view) * seconds * 8.0
    advance(seconds * viewing.speed)
    paint(canvas)
  }
}

// A fan that's off or a dancer who's gone has to drop its hello, even if it's back by the next
// frame.
task follow_each_change {
  restart on roster.members, roster.order

  follow_roster()
}

fn follow_roster() {
  for seat, id in roster.order.ids {
    if @order.ids[seat] != id { swap(seat, @order.seat_of(id)) }
  }

  while @row.dancers.size > roster.members.size { @row.remove_last() }
  @meters.truncate(@row.dancers.size)
  for seat, member in roster.members {
    if seat == @row.dancers.size { add(member.settings) }
    @row.adjust(seat, member.settings)
  }
}

fn add(settings: Settings) {
  @row.add(settings, Random.below(1_000_000))
  @meters.push(Meter())
}

fn swap(a: Seat, b: Seat) {
  @order.swap(a, b)

  // A newcomer can take its id from another empty seat, and that moves nobody.
  if min(a, b) >= @row.dancers.size { return }

  // An Undo can bring a dancer back to the middle of the row. It comes on at the end, and gets its
  // settings once it's in place.
  while @row.dancers.size <= max(a, b) { add(Settings {}) }
  for seat in [a, b] { hands.let_go_of(seat) }
  @row.swap(a, b)
  @meters.swap(a, b)
  @chatter.swap(a, b)
}

fn advance(seconds: F64) {
  @seconds_owed += seconds
  while @seconds_owed >= tick_seconds {
    tick()
    @seconds_owed -= tick_seconds
  }
}

fn tick() {
  events = @row.tick()
  coach.watch(@row, events)
  for event in events {
    sound.play(event)
    if event is :replied(reply) { @chatter.hear(reply, roster.members, @row.seconds) }
    if event is :said_waiting_hello(seat) { show_hello(seat) }
  }

  for seat, dancer in @row.dancers { @meters[seat].watch(dancer) }
}

// Has the chosen dancer wave on purpose.
pub fn greet() {
  viewing.resume()
  follow_roster()
  if @row.greet(roster.chosen_seat) {
    sound.hello(roster.chosen_seat)
    show_hello(roster.chosen_seat)
  }
}

fn show_hello(seat: Seat) {
  @chatter.say(Remark { seat, words: "Hello, everybody!", starts_at: @row.seconds })
}

pub fn camera(size: Vector) -> Camera { Camera(size, @seats_in_view) }

pub fn target_at(size: Vector, pixel: Vector) -> Target? {
  follow_roster()
  reach.target_for(tools.tool, @row, camera(size), camera(size).to_lot(pixel))
}

// Where a place is now, from the mouth of its dancer's fan.
pub fn position_of(seat: Seat, place: Place) -> Vector {
  follow_roster()
  @row.dancers[seat].body.root(place.neck)
}

pub fn grab(pointer: Int, seat: Seat, neck: Neck, at: Vector) { @row.grab(pointer, seat, neck, at) }
pub fn drag(pointer: Int, to: Vector) { @row.drag(pointer, to) }
pub fn release(pointer: Int) { @row.release(pointer) }

// The dancer may have been removed since it was pressed.
pub fn lead(pointer: Int, seat: Seat, end: End, at: Vector) {
  if seat < @row.dancers.size { @row.lead(pointer, seat, end, at) }
}

// Where a pointer has led a string, unless the dancer has gone or another pointer has taken over.
pub fn led_to(pointer: Int, seat: Seat, end: End) -> Spot? {
  held = try (try @row.dancers.get(seat)).leads[Int(end)]
  if held.pointer == pointer { held.spot } else { none }
}

fn paint(canvas: HTMLCanvasElement) {
  pen = canvas.get_context("2d") else return
  size = Vector { x: F64(canvas.client_width), y: F64(canvas.client_height) }
  sharpness = min(window.device_pixel_ratio, 2.0)
  (width, height) = ((size.x * sharpness).to_int_clamped(), (size.y * sharpness).to_int_clamped())
  if canvas.width != width or canvas.height != height {
    canvas.width = width
    canvas.height = height
  }

  pen.reset_transform()
  pen.scale(sharpness, sharpness)
  hour = if Window.matches_media("(prefers-color-scheme: dark)") { Hour.night } else { Hour.day }
  showing = Showing {
    hour,
    chosen_seat: roster.chosen_seat,
    shows_air: viewing.shows_air,
    marked: tools.place,
  }

  remarks = @chatter.showing(@row.seconds, @row.dancers.size)
  @speech = bubbles.arrange(pen, camera(size), frame_of(canvas), @row, remarks, @speech)
  scene.draw(pen, camera(size), @row, roster.members, @speech, showing)
}

fn frame_of(canvas: HTMLCanvasElement) -> Frame {
  corner = canvas.get_bounding_client_rect()
  var hidden = List<Area>()
  for node in document.query_selector_all(".lot header > *, .toasts > *") {
    box = (node.as<HTMLElement>() else continue).get_bounding_client_rect()
    hidden.push(Area {
      left: pixels(box.x - corner.x),
      top: pixels(box.y - corner.y),
      width: pixels(box.width),
      height: pixels(box.height),
    })
  }

  Frame { width: canvas.client_width, height: canvas.client_height, hidden }
}

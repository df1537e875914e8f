// Helpers for tests that look at the picture, or touch it.
import shading { Vec2, vec2 }
import test_tabs { BoundingBox, BrowserTab, TestColor, css, wait }
import ../camera { Clearing }
import ../links
import ../rules/people { Person }
import ../town/clock { tick_seconds }
import ../words/names
import ../words/stories
import ../world { Request, World }
import ./browsing { frame, open_page }
import ./landmarks { marked_places }

// A test can't see into the page's world, so a Visit has a `twin` of it, which says where things
// should be in the picture. Take each step through the Visit, which gives it to both, and use `tab`
// to read the page. Whenever time passes, the test fails if the twin has been left behind.
pub type Visit {
  pub readonly tab: BrowserTab,
  pub readonly twin: World = World(),
  // As in the page, these wait for the next frame.
  requests: List<Request> = [],
}

pub fn open(
  width: Int = 640,
  height: Int = 480,
  has_touch_screen: Bool = false,
  address: Str = "/",
) -> Visit {
  var visit = Visit { tab: open_page(width, height, has_touch_screen, address) }
  visit.start_twin(address)
  visit
}

fn Visit.start_twin(edit self, address: Str) {
  window = @tab.bounding_box(css("canvas"))
  (@twin, @requests) = (World(), [])
  @twin.resize(vec2(F32(window.width), F32(window.height)))
  @open_link(address)

  // A test's page has its first frame as it loads, and that one is a single tick long.
  @measure_clearing()
  @run_twin(tick_seconds)
}

fn Visit.open_link(edit self, address: Str) {
  subject = links.subject_of(address[(address.find('#') else return)..]) else return
  @requests.push(:open_link(subject))
}

// ## Steps

// Goes to an address that differs in more than its ending, which starts the page afresh.
pub fn Visit.load(edit self, address: Str) {
  @tab.visit(address)
  browsing.settle()
  @start_twin(address)
}

pub fn Visit.reload(edit self) {
  address = @tab.address()
  @tab.reload()
  browsing.settle()
  @start_twin(address)
}

// Puts an address that differs only in its ending into the running page's address bar.
pub fn Visit.paste(edit self, address: Str) {
  @tab.visit(address)
  @open_link(address)
}

pub fn Visit.resize(edit self, width: Int, height: Int) {
  @tab.resize(width, height)
  @twin.resize(vec2(F32(width), F32(height)))
}

pub fn Visit.touch(edit self, place: Vec2) {
  pixel = @twin.camera.pixel_of(place).map(x => x.round())
  @point_at(pixel)
  @tab.pointer_down()
  @tab.pointer_up()
  @requests.push(:touch(pixel))
}

// This goes from one pixel to another.
pub fn Visit.drag(edit self, from: Vec2, to: Vec2) {
  @point_at(from)
  @tab.pointer_down()
  @point_at(to)
  @tab.pointer_up()
  @requests.push(:drag(from, to, 1))
}

fn Visit.point_at(self, pixel: Vec2) { @tab.point_at(css("canvas"), F64(pixel.x), F64(pixel.y)) }

pub fn Visit.click(edit self, button: Str) {
  @note_button(button)
  @tab.click(button)
}

// A tap fails if anything covers its target, and is taken for a double tap if it comes too soon.
pub fn Visit.tap(edit self, button: Str) {
  @note_button(button)
  @tab.tap(button)
}

// The button in "His life" that shows this text.
pub fn entry(text: Str) -> Text { css(".life li button", showing: text) }

pub fn Visit.focus(self, target: Str) { @tab.focus(target) }

pub fn Visit.press(edit self, key: Str) {
  if key != "tab" and @tab.is_focused(css("canvas")) {
    @requests.push(@request_of_key(key))
  } else if key is "enter" | "space" {
    @note_button(css(":focus"))
  }

  @tab.press(key)
}

// What a key should ask for while the picture has the keyboard.
fn Visit.request_of_key(self, key: Str) -> Request {
  box = @tab.bounding_box(css("canvas"))
  window = vec2(F32(box.width), F32(box.height))
  match key {
    "enter" | "space" => :touch(window / 2)
    "left" => :drag(Vec2.zero(), vec2(window.x / 10, 0), 1)
    "up" => :drag(Vec2.zero(), vec2(0, window.y / 10), 1)
    else => panic("the twin doesn't know the key {key}")
  }
}

// Gives the twin what a button should ask for, going by its words.
fn Visit.note_button(edit self, button: Str) {
  label = @tab.name_of(button)
  match label {
    "His life" | "Close his life" | "Copy link" | "Band" => {}
    "Fish" => @requests.push(:frame(:fish))
    "Roundabout" => @requests.push(:frame(:tour))
    "A memory" => @requests.push(:hear_memory)
    "Tell a far street" => @requests.push(:tell_far_street)
    "Close" => @requests.push(:look_away)
    else => @requests.push(@request_for_person(label) else panic("the twin has no button {label}"))
  }
}

fn Visit.request_for_person(self, label: Str) -> Request? {
  if @twin.status().card is some(card) and card.subject is :person(person) {
    if card.teller is some(teller) and label == teller.name { return :follow(teller.person) }
    for lead in card.companions {
      if label == lead.name { return :follow(lead.person) }
      if label == "Tell {lead.name}" { return :tell(person, lead.person) }
    }
  }

  listed = @twin.album.opened.first_where(
    person => label.starts_with(names.of(person)) and label.ends_with(stories.of(person))
  )
  :follow(try listed)
}

// ## Time

// The page answers a step on its next frame.
pub fn Visit.next_frame(edit self) { @pass(frame) }

// Lets a whole number of frames pass, without drawing.
pub fn Visit.pass(edit self, time: Duration) {
  require time.ms() % frame.ms() == 0

  // A card comes or goes on the first frame, and the second sees the clearing that it leaves.
  frames = time.ms() / frame.ms()
  measured = min(frames, 2)
  for _ in 0..measured {
    @measure_clearing()
    @run_both(1)
  }

  @run_both(frames - measured)
  @expect_twin_in_step()
}

// Lets time pass, and draws the last two frames of it.
pub fn Visit.watch(edit self, time: Duration) {
  if time > frame * 2 { @pass(time - frame * 2) }
  @tab.set_gpu_drawing(true)
  @pass(frame * 2)
  @tab.set_gpu_drawing(false)
}

fn Visit.measure_clearing(edit self) {
  box = @tab.bounding_box(css(".clearing"))
  @twin.set_clearing(Clearing {
    top_left: vec2(F32(box.x), F32(box.y)),
    size: vec2(F32(box.width), F32(box.height)),
  })
}

fn Visit.run_both(edit self, frames: Int) {
  wait(frame * frames)
  for _ in 0..frames { @run_twin(F32(frame.ms()) / 1000) }
}

fn Visit.run_twin(edit self, seconds: F32) {
  for request in replace(edit @requests, []) { @twin.handle(request) }
  @twin.advance(seconds)
}

// The two have to agree on the tally, on whose card is open, and on what the picture is following.
fn Visit.expect_twin_in_step(self) {
  status = @twin.status()
  expect @tab.texts(css("article h2")).first() == status.card?.name

  pressed = @tab.texts(css("nav [aria-pressed=true]"))
  expect pressed.has("Fish") == (status.shot == :fish)
  expect pressed.has("Roundabout") == (status.shot == :tour)

  // In a small window, another panel may have taken the title's place.
  tally = @tab.texts(css(".tally b"))
  expect tally == [] or tally == [status.knots.with_commas(), status.on_their_way.with_commas()]
}

// ## What the picture shows

// Whether these places are all in the window, and over 8 pixels from every panel.
pub fn Visit.is_clear(self, places: [Vec2]) -> Bool {
  window = @tab.bounding_box(css("canvas"))
  panels = @tab.bounding_boxes(css(".panel, .hint, nav, .zoom button"))
  places.all(at => {
    corner = @twin.camera.pixel_of(at) - 8
    box = BoundingBox { x: F64(corner.x), y: F64(corner.y), width: 16.0, height: 16.0 }
    0.0 <= box.x <= window.width - box.width
      and 0.0 <= box.y <= window.height - box.height
      and not panels.any(panel => panel.overlaps(box))
  })
}

pub fn Visit.is_in_view(self, person: Person) -> Bool {
  @is_clear(marked_places(@twin, person) else return false)
}

// Whether the middle of the focused control is in the window, and not scrolled out of its panel.
pub fn Visit.is_focus_showing(self) -> Bool {
  box = @tab.bounding_box(css(":focus"))
  middle = BoundingBox {
    x: box.x + box.width / 2.0,
    y: box.y + box.height / 2.0,
    width: 1.0,
    height: 1.0,
  }

  holders = @tab.bounding_boxes(css("canvas, :is(.chapters, article):focus-within"))
  holders.all(holder => holder.overlaps(middle))
}

// Whether the picture has a ring of light round someone's knot. The ring pulses.
pub fn Visit.marks(self, person: Person) -> Bool {
  mourner = @twin.funeral.mourner_with_thread(person) else return false
  knot = mourner.knot(@twin.funeral.procession)
  unit = 0.16 + @twin.camera.meters_per_pixel() * 1.6
  [vec2(unit, 0), vec2(-unit, 0), vec2(0, unit), vec2(0, -unit)].all(outward => {
    [F32(6), 6.5, 7].any(radius => @color_at(knot + outward * radius).g > 200)
  })
}

pub fn Visit.color_at(self, place: Vec2) -> TestColor {
  pixel = @twin.camera.pixel_of(place)
  @tab.color_at(css("canvas"), F64(pixel.x.floor()), F64(pixel.y.floor()))
}

pub type Hue = dark | gray | white | red | sandy | gold | green | blue

pub fn Visit.hue_at(self, place: Vec2) -> Hue {
  TestColor { r, g, b, .. } = @color_at(place)
  (most, least) = (max(r, max(g, b)), min(r, min(g, b)))
  if most < 80 { return :dark }
  if least * 4 > most * 3 {
    return if most > 190 { :white } else { :gray }
  }

  if most == b { return :blue }
  if most == g { return :green }
  if g * 2 < r { return :red }
  if b * 2 < r and r > 200 { :gold } else { :sandy }
}

// Whether any of nine points, in a square that reaches this far from a place, has this hue.
pub fn Visit.shows(self, hue: Hue, place: Vec2, reach: F32) -> Bool {
  steps = [F32(0), -reach, reach]
  steps.any(x => steps.any(y => @hue_at(place + vec2(x, y)) == hue))
}

pub fn Visit.mostly_shows(self, hue: Hue, places: [Vec2]) -> Bool {
  places.count(place => @hue_at(place) == hue) * 3 > places.size * 2
}

// Whether a place is well inside the window.
pub fn Visit.can_see(self, place: Vec2) -> Bool {
  window = @twin.camera.rectangle()
  outside = (place - window.top_left - window.size / 2).abs() - window.size / 2
  max(outside.x, outside.y) < -10
}

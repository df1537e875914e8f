// Helpers for tests that look at the picture. Each keeps a world of its own in step with the
// page's, to know where in the picture a thing should be.
import shading { Vec2, vec2 }
import test_tabs { BoundingBox, BrowserTab, TestColor, css, open_blank_tab, wait }
import ../camera { Clearing }
import ../links
import ../rules/people { Person }
import ../world { Request, World }
import ./landmarks { marked_places }

pub data Visit { tab: BrowserTab, world: World }

pub fn open(
  width: Int = 640,
  height: Int = 480,
  has_touch_screen: Bool = false,
  address: Str = "/",
) -> Visit {
  tab = open_blank_tab()
  tab.add_gpu()
  if has_touch_screen { tab.add_touch_screen() }
  tab.resize(width, height)
  tab.set_frame_rate(4)
  tab.visit(address)
  tab.set_gpu_drawing(false)

  // From here on, each wait ends just after a frame.
  wait(10ms)
  var world = World()
  world.resize(vec2(F32(width), F32(height)))
  var visit = Visit { tab, world }
  visit.follow_link(address)
  visit
}

// Puts an address that differs only in its ending into the running page's address bar.
pub fn Visit.paste(edit self, address: Str) {
  @tab.visit(address)
  @follow_link(address)
}

fn Visit.follow_link(edit self, address: Str) {
  subject = links.subject_of(address[(address.find('#') else return)..]) else return
  @world.handle(:open_link(subject))
}

// Lets time pass, without drawing unless that has been turned on.
pub fn Visit.pass(edit self, time: Duration) {
  // A card comes or goes on the first frame, and the second sees the clearing that it leaves.
  measured = min(time.ms() / 250, 2)
  for _ in 0..measured {
    @measure_clearing()
    wait(250ms)
    @world.advance(0.25)
  }

  wait(time - 250ms * measured)
  for _ in measured..time.ms() / 250 { @world.advance(0.25) }
}

// Lets time pass, and draws the last two frames of it.
pub fn Visit.watch(edit self, time: Duration) {
  @pass(time - 500ms)
  @tab.set_gpu_drawing(true)
  @pass(500ms)
  @tab.set_gpu_drawing(false)
}

pub fn Visit.touch(edit self, place: Vec2) {
  pixel = @world.camera.pixel_of(place).map(x => x.round())
  @tab.point_at(css("canvas"), F64(pixel.x), F64(pixel.y))
  @tab.pointer_down()
  @tab.pointer_up()
  @world.handle(:touch(pixel))
}

// Presses a button, which should make this request.
pub fn Visit.press(edit self, label: Str, request: Request) {
  @tab.click(label)
  @world.handle(request)
}

pub fn Visit.resize(edit self, width: Int, height: Int) {
  @tab.resize(width, height)
  @world.resize(vec2(F32(width), F32(height)))
}

fn Visit.measure_clearing(edit self) {
  box = @tab.bounding_box(css(".clearing"))
  @world.set_clearing(Clearing {
    top_left: vec2(F32(box.x), F32(box.y)),
    size: vec2(F32(box.width), F32(box.height)),
  })
}

// Whether these places are all in the window, and over 8 pixels from every panel.
pub fn Visit.is_clear(self, places: [Vec2]) -> Bool {
  window = @tab.bounding_box(css("canvas"))
  panels = @tab.bounding_boxes(css(".panel, .hint, nav, .zoom button"))
  places.all(at => {
    corner = @world.camera.pixel_of(at) - 8
    box = BoundingBox { x: F64(corner.x), y: F64(corner.y), width: 16.0, height: 16.0 }
    0.0 <= box.x <= window.width - box.width
      and 0.0 <= box.y <= window.height - box.height
      and not panels.any(panel => panel.overlaps(box))
  })
}

pub fn Visit.is_in_view(self, person: Person) -> Bool {
  @is_clear(marked_places(@world, person) else return false)
}

// Whether the middle of the focused control is in the window, and not scrolled out of its panel.
pub fn Visit.is_focus_showing(self) -> Bool {
  box = @tab.bounding_box(css(":focus"))
  middle = BoundingBox {
    x: box.x + box.width / 2.0,
    y: box.y + box.height / 2.0,
    width: 1.0,
    height: 1.0,
  }

  frames = @tab.bounding_boxes(css("canvas, :is(.chapters, article):focus-within"))
  frames.all(frame => frame.overlaps(middle))
}

// Whether the picture has a ring of light round someone's knot. The ring pulses.
pub fn Visit.marks(self, person: Person) -> Bool {
  mourner = @world.funeral.mourner_with_thread(person) else return false
  knot = mourner.knot(@world.funeral.procession)
  unit = 0.16 + @world.camera.meters_per_pixel() * 1.6
  [vec2(unit, 0), vec2(-unit, 0), vec2(0, unit), vec2(0, -unit)].all(outward => {
    [F32(6), 6.5, 7].any(radius => @color_at(knot + outward * radius).g > 200)
  })
}

pub fn Visit.color_at(self, place: Vec2) -> TestColor {
  pixel = @world.camera.pixel_of(place)
  @tab.color_at(css("canvas"), F64(pixel.x.floor()), F64(pixel.y.floor()))
}

pub type Hue = dark | gray | white | red | sandy | gold | green | blue

pub fn Visit.hue_at(self, place: Vec2) -> Hue {
  TestColor { r, g, b, .. } = @color_at(place)
  (most, least) = (max(r, max(g, b)), min(r, min(g, b)))
  if most < 80 { return :dark }
  if least * 4 > most * 3 {
    return if most > 190 { :white } else { :gray }
  }

  if most == b { return :blue }
  if most == g { return :green }
  if g * 2 < r { return :red }
  if b * 2 < r and r > 200 { :gold } else { :sandy }
}

// Whether any of nine points, in a square that reaches this far from a place, has this hue.
pub fn Visit.shows(self, hue: Hue, place: Vec2, reach: F32) -> Bool {
  steps = [F32(0), -reach, reach]
  steps.any(x => steps.any(y => @hue_at(place + vec2(x, y)) == hue))
}

pub fn Visit.mostly_shows(self, hue: Hue, places: [Vec2]) -> Bool {
  places.count(place => @hue_at(place) == hue) * 3 > places.size * 2
}

// Whether a place is well inside the window.
pub fn Visit.can_see(self, place: Vec2) -> Bool {
  window = @world.camera.rectangle()
  outside = (place - window.top_left - window.size / 2).abs() - window.size / 2
  max(outside.x, outside.y) < -10
}

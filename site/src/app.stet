// The page: it passes input to the world, moves it on, and draws it on each frame.
import browser
import gpu
import graphics
import shading { vec2 }
import extra/gestures { Motion, Pointers }
import ./address
import ./camera { Clearing }
import ./captions { Memory, Title }
import ./controls { Controls }
import ./copier { BrowserCopier, Copier }
import ./his_life { HisLife }
import ./picture/scene { Scene }
import ./requests { send }
import ./world { Status, World }

with Copier = BrowserCopier {}

type GpuState = starting | missing | ready | lost

var screen: HTMLCanvasElement? = none
var clearing: HTMLElement? = none
var gpu_state = GpuState.starting
var status = Status {}
var pointers = Pointers()

// A browser may take its GPU away, as after a long sleep, and then have none for a while.
task find_gpu {
  loop {
    if await gpu.start() {
      @gpu_state = :ready
      await gpu.lost()
      @gpu_state = :lost
    } else if @gpu_state == :starting {
      @gpu_state = :missing
    }

    await sleep(2s)
  }
}

// The world outlasts a lost GPU, and only the scene is made again.
task play {
  run while @screen is some(canvas)

  var world = World(), scene: Scene? = none
  var last_frame = await Window.next_frame()
  loop {
    now = await Window.next_frame()
    seconds = F32((now - replace(edit last_frame, now)) / 1000.0)
    if @gpu_state != :ready {
      scene = none
      continue
    }

    graphics.resize_to_display(canvas)
    world.resize(vec2(F32(canvas.client_width), F32(canvas.client_height)))
    if @clearing is some(element) { world.set_clearing(measure(element)) }
    for request in requests.take_all() { world.handle(request) }
    world.advance(seconds)
    if world.status() != @status { @status = world.status() }
    address.show(world.subject)
    if scene is none { scene = Scene() }
    if edit scene is some(ready) {
      ready.draw(canvas, world.funeral, world.camera.rectangle(), world.lineage())
    }
  }
}

// The style sheet lays out the panels, so it also says where they leave the picture clear.
fn measure(element: HTMLElement) -> Clearing {
  box = element.get_bounding_client_rect()
  Clearing { top_left: vec2(F32(box.x), F32(box.y)), size: vec2(F32(box.width), F32(box.height)) }
}

fn send_drag(motion: Motion) {
  to = vec2(F32(motion.x), F32(motion.y))
  send(:drag(to - vec2(F32(motion.dx), F32(motion.dy)), to, F32(motion.scale)))
}

fn press_key(event: KeyEvent) {
  canvas = @screen else return
  send_drag(gestures.key(event, F64(canvas.client_width), F64(canvas.client_height)) else return)
  event.prevent_default()
}

fn touch_middle() {
  canvas = @screen else return
  send(:touch(vec2(F32(canvas.client_width), F32(canvas.client_height)) / 2))
}

view Page() {
  <main class="dark">
    <canvas
      role="img"
      aria-label="An Accra roundabout from above. Six bearers carry a coffin carved as a fish, and a golden net of mourners grows behind it."
      aria-describedby="sight"
      tabindex="0"
      on.mount={@screen = element}
      on.keydown={press_key(event)}
      on.keydown.enter={touch_middle()}
      on.keydown.space={touch_middle()}
      on.pointerdown={@pointers.press(event)}
      on.pointermove={if @pointers.move(event) is some(motion) { send_drag(motion) }}
      on.pointerup={if @pointers.lift(event) { send(:touch(vec2(F32(event.x), F32(event.y)))) }}
      on.pointercancel={@pointers.cancel(event)}
      on.wheel.prevent={send_drag(gestures.wheel(event, always_zooms: true))}
    ></canvas>
    <p id="sight" class="sight">"Aim with the arrows, and touch with Enter."</p>
    <div class="clearing" on.mount={@clearing = element}></div>
    if @gpu_state == :missing {
      <p class="no-gpu panel" role="alert">"This page needs a browser with WebGPU."</p>
    } else {
      if @gpu_state == :lost {
        <p class="no-gpu panel" role="status">"Waiting for the picture to come back."</p>
      }
      <div class="titles">
        <Title status={@status}/>
        if his_life.is_open {
          <HisLife album={@status.album} current={@status.card?.subject}/>
        }
      </div>
      <Memory card={@status.card}/>
      <Controls status={@status}/>
    }
  </main>
}

// The page: it moves the world on, and draws it on each frame.
import browser
import gpu
import graphics
import shading { vec2 }
import ./picture/scene { Scene }
import ./world { World }

var screen: HTMLCanvasElement? = none
var has_gpu: Bool? = none

// A browser may take its GPU away, as after a long sleep, and then have none for a while.
task find_gpu {
  loop {
    @has_gpu = await gpu.start()
    if @has_gpu == true {
      await gpu.lost()
      @has_gpu = none
    }

    await sleep(2s)
  }
}

// The world outlasts a lost GPU, and only the scene is made again.
task play {
  run while @screen is some(canvas)

  var world = World(), scene: Scene? = none
  var last_frame = await Window.next_frame()
  loop {
    now = await Window.next_frame()
    seconds = F32((now - replace(edit last_frame, now)) / 1000.0)
    if @has_gpu != true {
      scene = none
      continue
    }

    graphics.resize_to_display(canvas)
    world.resize(vec2(F32(canvas.client_width), F32(canvas.client_height)))
    world.advance(seconds)
    if scene is none { scene = Scene() }
    if edit scene is some(ready) { ready.draw(canvas, world.funeral, world.camera.rectangle()) }
  }
}

view Page() {
  <main>
    <canvas
      role="img"
      aria-label="An Accra roundabout from above. Six bearers carry a coffin carved as a fish, and a golden net of mourners grows behind it."
      on.mount={@screen = element}
    ></canvas>
    if @has_gpu == false { <p role="alert">"This page needs a browser with WebGPU."</p> }
  </main>
}

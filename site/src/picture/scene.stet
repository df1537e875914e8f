// Draws the funeral. A Scene has what stays on the GPU, and can be made again if that's lost.
import browser
import gpu
import graphics { Frame }
import shading { Camera2d, black }
import ../town/funeral { Funeral }
import ./coffin
import ./ground
import ./light { View }
import ./net
import ./throng { Throng }
import ./vehicles

pub type Scene { paved: gpu.Buffer<ground.Stretch>, throng: Throng }

pub fn Scene.new() -> Scene {
  Scene { paved: gpu.Buffer.of(ground.stretches()), throng: Throng() }
}

pub fn Scene.draw(edit self, canvas: HTMLCanvasElement, funeral: Funeral, camera: Camera2d) {
  frame = Frame(canvas)
  view = View { camera, pixel: camera.size.y / F32(frame.height), time: funeral.time() }
  @throng.follow(funeral, view)
  cars = gpu.Buffer.of(funeral.traffic.vehicles.map(vehicles.car))
  bier = coffin.pose(funeral.procession)
  frame.render_to_screen(black, (edit pass) => {
    pass.camera = camera
    ground.draw(edit pass, @paved, view)
    @throng.draw_shadows(edit pass, view)
    vehicles.draw_shadows(edit pass, cars, view)
    coffin.draw_shadow(edit pass, bier, view)
    vehicles.draw(edit pass, cars, view)
    @throng.draw(edit pass, view)
    pass.fill_with_alpha(:multiply, pixel => view.sunlight(pixel.position_2d()).opaque())

    // The net and the fish keep their full color as the light fades.
    net.draw(edit pass, funeral, @throng.mourners.map(figure => figure.hand()), view)
    coffin.draw(edit pass, bier, funeral.traffic.road.now, view)
  })
}

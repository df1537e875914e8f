// Draws the funeral. A Scene has what stays on the GPU, and can be made again if that's lost.
import browser
import gpu
import graphics { Frame, RenderPass }
import shading { Camera2d, black }
import ../town/funeral { Funeral }
import ./coffin
import ./ground
import ./houses { House }
import ./light { View }
import ./net
import ./plots { Land }
import ./props { Prop }
import ./standing
import ./throng { Throng }
import ./vehicles

pub type Scene {
  paved: gpu.Buffer<ground.Stretch>,
  houses: gpu.Buffer<House>,
  props: gpu.Buffer<Prop>,
  throng: Throng,
}

pub fn Scene.new() -> Scene {
  land = Land()
  Scene {
    paved: gpu.Buffer.of(ground.stretches()),
    houses: gpu.Buffer.of(houses.build(land.houses)),
    props: gpu.Buffer.of(props.arrange(land.trees)),
    throng: Throng(),
  }
}

pub fn Scene.draw(
  edit self,
  canvas: HTMLCanvasElement,
  funeral: Funeral,
  camera: Camera2d,
  lineage: [Size],
) {
  frame = Frame(canvas)
  view = View { camera, pixel: camera.size.y / F32(frame.height), time: funeral.time() }
  @throng.update(funeral, view)
  frame.render_to_screen(black, (edit pass) => {
    pass.camera = camera
    @draw_town(edit pass, funeral, view)
    pass.fill_with_alpha(:multiply, pixel => view.sunlight(pixel.position_2d()).opaque())

    // The net and the fish keep their full color as the light fades.
    net.draw(edit pass, funeral, @throng.mourners.map(figure => figure.hand()), view)
    coffin.draw(edit pass, coffin.pose(funeral.procession), funeral.traffic.road.now, view)
    net.draw_lineage(edit pass, funeral, lineage, view)
  })
}

fn Scene.draw_town(self, edit pass: RenderPass, funeral: Funeral, view: View) {
  cars = gpu.Buffer.of(funeral.traffic.vehicles.map(vehicles.car))
  ground.draw(edit pass, @paved, view)

  houses.draw_shadows(edit pass, @houses, view)
  standing.draw_shadows(edit pass, @props, prop => prop.shadow(view))
  vehicles.draw_shadows(edit pass, cars, view)
  @throng.draw_shadows(edit pass, view)
  coffin.draw_shadow(edit pass, coffin.pose(funeral.procession), view)

  houses.draw(edit pass, @houses, view)
  vehicles.draw(edit pass, cars, view)
  @throng.draw(edit pass, view)
  standing.draw(
    edit pass,
    @props,
    view,
    prop => prop.cutout(),
    (prop, at) => prop.picture(at, view),
  )
}

// Draws everyone in town. The GPU moves the bystanders, and the mourners come from the funeral.
import gpu
import graphics { RenderPass }
import math { pi }
import shading { Vec2, smoothstep }
import ../rules/people { Person, population, retinue_size }
import ../town/crowd { Bystander, Stir }
import ../town/funeral { Funeral }
import ../town/gossip { flight_seconds }
import ../town/mourner { Mourner }
import ./figure { Figure }
import ./light { View }
import ./looks { Look }
import ./standing

// `mourners` is in the order of hearing, and the other lists go by a person's number.
pub type Throng {
  bystanders: gpu.Buffer<Bystander>,
  figures: gpu.Buffer<Figure>,
  has_thread: List<u32>,
  pub readonly mourners: List<Figure> = [],
}

pub fn Throng.new() -> Throng {
  var bystanders = List<Bystander>(), figures = List<Figure>()
  for person in 0..population {
    bystanders.push(crowd.bystander(person))
    figures.push(Figure { look: looks.of(person), at: Vec2.zero() })
  }

  Throng {
    bystanders: gpu.Buffer.of(bystanders),
    figures: gpu.Buffer.of(figures),
    has_thread: List.filled(population, 0),
  }
}

pub fn Throng.update(edit self, funeral: Funeral, view: View) {
  for mourner in funeral.mourners[@mourners.size..] {
    if not mourner.has_thread(view.time) { break }
    @has_thread[mourner.person] = 1
    @mourners.push(Figure { look: looks.in_procession(mourner.person), at: Vec2.zero() })
  }

  for turn in 0..@mourners.size {
    pose_mourner(edit @mourners[turn], funeral.mourners[turn], funeral, view)
  }

  (has_thread, stirs) = (gpu.Buffer.of(@has_thread), gpu.Buffer.of(funeral.stirs))
  coffin = funeral.procession.coffin().at
  @figures.each((person, edit figure) => {
    bystander = @bystanders.items()[person]
    pose_bystander(edit figure, bystander, view)
    salute(edit figure, bystander, stirs.items()[bystander.street], coffin, view)

    // Someone whose thread has landed is drawn as a mourner from then on.
    if has_thread.items()[person] == 1 { figure.look.size = 0 }
  })
}

// One person as they're drawn now, worked out without the GPU.
pub fn figure_of(funeral: Funeral, person: Person, view: View) -> Figure {
  if funeral.mourner_with_thread(person) is some(mourner) {
    var figure = Figure { look: looks.in_procession(person), at: Vec2.zero() }
    pose_mourner(edit figure, mourner, funeral, view)
    return figure
  }

  bystander = crowd.bystander(person)
  var figure = Figure { look: looks.of(person), at: Vec2.zero() }
  pose_bystander(edit figure, bystander, view)
  coffin = funeral.procession.coffin().at
  salute(edit figure, bystander, funeral.stirs[bystander.street], coffin, view)
  figure
}

fn facing(heading: Vec2) -> F32 {
  if heading.x < 0 { -1 } else { 1 }
}

fn pose_bystander(edit figure: Figure, bystander: Bystander, view: View) {
  pose = bystander.pose(view.time)
  (figure.at, figure.facing) = (pose.at, facing(pose.heading))
  figure.stride = if bystander.is_walking() { (view.time * 5 + bystander.phase).sin() } else { 0 }
}

// Everyone waves when their street stirs, and some do as the coffin goes by.
fn salute(edit figure: Figure, bystander: Bystander, stir: Stir, coffin: Vec2, view: View) {
  for_coffin = smoothstep(0, -4, (figure.at - coffin).length() - bystander.phase * 0.42)
  figure.wave = max(stir.strength(figure.at, view.time), for_coffin)
  figure.raise = figure.wave
}

// Those in the net march in step with the band, those who are waiting stand, and the rest hurry.
fn pose_mourner(edit figure: Figure, mourner: Mourner, funeral: Funeral, view: View) {
  pose = mourner.pose(funeral.procession)
  (figure.at, figure.facing) = (pose.at, facing(pose.heading))
  figure.raise = if figure.look.load == :nothing {
    smoothstep(0, 0.8, view.time - mourner.told_at - flight_seconds)
  } else {
    0.55
  }

  figure.stride = match mourner.stage {
    :taking_it_in | :at_kerb => 0
    :falling_in(_) if mourner.is_waiting_for_place(funeral.procession) => 0
    :in_net(_, _) => (view.beat() * pi).sin()
    else => (view.time * 11 + F32(mourner.person % 97)).sin()
  }
}

pub fn Throng.draw_shadows(self, edit pass: RenderPass, view: View) {
  draw_shadows(edit pass, @figures, view)
  draw_shadows(edit pass, gpu.Buffer.of(@mourners), view)
}

pub fn Throng.draw(self, edit pass: RenderPass, view: View) {
  draw_figures(edit pass, @figures, view)
  draw_figures(edit pass, gpu.Buffer.of(@mourners), view)
}

fn draw_shadows(edit pass: RenderPass, figures: gpu.Buffer<Figure>, view: View) {
  standing.draw_shadows(edit pass, figures, figure => figure.shadow(view))
}

fn draw_figures(edit pass: RenderPass, figures: gpu.Buffer<Figure>, view: View) {
  standing.draw(
    edit pass,
    figures,
    view,
    figure => figure.cutout(),
    (figure, at) => figure.picture(at, view),
  )
}

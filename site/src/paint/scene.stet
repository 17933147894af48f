// Paints the whole picture, from the ground up.
import browser
import gpu
import graphics { Frame }
import shading { Camera2d }
import ../land/atlas { Atlas }
import ../land/course { Course }
import ../land/sites { province_count }
import ../rules/network { Network, Road }
import ./brush { Easel }
import ./buildings { Building }
import ./ground { Domain }
import ./palette
import ./roads
import ./scenery { Feature }

// What's kept from frame to frame. `standing` is the scenery that's clear of the `cleared` roads.
pub type Scene { planted: List<Feature>, standing: gpu.Buffer<Feature>, cleared: List<Road> = [] }

pub fn Scene.new(atlas: Atlas) -> Scene {
  planted = scenery.plant(atlas)
  Scene { planted, standing: gpu.Buffer.of(planted) }
}

pub fn Scene.draw(
  edit self,
  canvas: HTMLCanvasElement,
  atlas: Atlas,
  network: Network,
  camera: Camera2d,
  time: F32,
) {
  if @cleared != network.roads {
    @standing = gpu.Buffer.of(scenery.clear_for(@planted, atlas, network.roads))
    @cleared = network.roads
  }

  frame = Frame.new(canvas)
  easel = Easel { pixel: camera.size.y / F32(frame.height), time }
  land = atlas.terrain
  domains = gpu.Buffer.of(List.filled_by(province_count + 1, site => Domain.of(atlas, site)))
  frame.render_to_screen(palette.silk, (edit pass) => {
    pass.camera = camera
    pass.fill(pixel => ground.color_at(pixel.position_2d(), land, domains.items(), easel))
    pass.draw_quads(
      gpu.Buffer.of(network.roads.map(road => Course.between(atlas, road.a, road.b))),
      :premultiplied,
      course => roads.quad(course),
      (pixel, course) => roads.color_at(pixel.position_2d(), course, land, easel),
    )
    pass.draw_quads(
      @standing,
      :premultiplied,
      feature => feature.quad(),
      (pixel, feature) => feature.color_at(pixel.position_2d(), easel),
    )
    pass.draw_quads(
      gpu.Buffer.of(atlas.places.map(place => Building.of(place))),
      :premultiplied,
      building => building.quad(),
      (pixel, building) => building.color_at(pixel.position_2d(), easel),
    )
  })
}

// Paints the whole picture, from the ground up.
import browser
import gpu
import graphics { Frame }
import shading { Camera2d }
import ../land/atlas { Atlas }
import ../land/course { Course }
import ../land/sites { province_count }
import ../rules/network { Network }
import ./brush { Easel }
import ./buildings { Building }
import ./ground { Domain }
import ./palette
import ./roads

pub fn draw(
  canvas: HTMLCanvasElement,
  atlas: Atlas,
  network: Network,
  camera: Camera2d,
  time: F32,
) {
  frame = Frame.new(canvas)
  easel = Easel { pixel: camera.size.y / F32(frame.height), time }
  land = atlas.terrain
  domains = gpu.Buffer.of(List.filled_by(province_count + 1, site => Domain.of(atlas, site)))
  frame.render_to_screen(palette.silk, (edit pass) => {
    pass.camera = camera
    pass.fill(pixel => ground.color_at(pixel.position_2d(), land, domains.items(), easel))
    pass.draw_quads(
      gpu.Buffer.of(network.roads.map(road => Course.between(atlas, road.a, road.b))),
      :premultiplied,
      course => roads.quad(course),
      (pixel, course) => roads.color_at(pixel.position_2d(), course, land, easel),
    )
    pass.draw_quads(
      gpu.Buffer.of(atlas.places.map(place => Building.of(place))),
      :premultiplied,
      building => building.quad(),
      (pixel, building) => building.color_at(pixel.position_2d(), easel),
    )
  })
}

// Paints the whole picture, from the ground up.
import browser
import gpu
import graphics { Frame }
import shading { Camera2d }
import ../land/atlas { Atlas }
import ../land/sites { province_count }
import ./brush { Easel }
import ./ground { Domain }
import ./palette

pub fn draw(canvas: HTMLCanvasElement, atlas: Atlas, camera: Camera2d, time: F32) {
  frame = Frame.new(canvas)
  easel = Easel { pixel: camera.size.y / F32(frame.height), time }
  land = atlas.terrain
  domains = gpu.Buffer.of(List.filled_by(province_count + 1, site => Domain.of(atlas, site)))
  frame.render_to_screen(palette.silk, (edit pass) => {
    pass.camera = camera
    pass.fill(pixel => ground.color_at(pixel.position_2d(), land, domains.items(), easel))
  })
}

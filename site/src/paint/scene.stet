// Paints the whole picture, from the ground up.
import browser
import gpu
import graphics { Frame, RenderPass }
import shading { Camera2d }
import ../court/empire { Empire }
import ../court/world { World }
import ../land/course { Course }
import ../land/sites { province_count }
import ../rules/mosaic { Mosaic }
import ../rules/network { Road, Site, capital }
import ./brush { Easel }
import ./buildings { Building }
import ./flags { Flag }
import ./ground { Domain }
import ./marks { Ribbon, Ring }
import ./palette
import ./riders { Horseman }
import ./roads { Paving }
import ./scenery { Feature }
import ./sketches { Drag, Sketch }
import ./vixen { Vixen }

// What the player is attending to.
pub data Focus { chosen_seat: Site, drag: Drag? }

// What's kept from frame to frame. `standing` is the scenery that's clear of the `paved` roads.
// The capital and each seat have a domain and a flag, in the order of their sites.
pub type Scene {
  planted: List<Feature>,
  standing: gpu.Buffer<Feature>,
  paved: Map<Road, Paving>,
  domains: List<Domain>,
  flags: List<Flag>,
  buildings: List<Building>,
}

pub fn Scene.new(empire: Empire) -> Scene {
  atlas = empire.atlas
  planted = scenery.plant(atlas)
  Scene {
    standing: gpu.Buffer.of(scenery.clear_for(planted, atlas, empire.network.roads)),
    planted,
    paved: Map.of(empire.network.roads, road => (road, paving_of(empire, road, age: 10))),
    buildings: atlas.places.map(place => Building.of(place)),
    domains: List.filled_by(province_count + 1, town => Domain.of(atlas, town)),
    flags: List.filled_by(
      province_count + 1,
      town => Flag(atlas.places[town].flag(), flown_at(empire, town)),
    ),
  }
}

fn paving_of(empire: Empire, road: Road, age: F32) -> Paving {
  Paving { course: Course.between(empire.atlas, road.a, road.b), age }
}

fn flown_at(empire: Empire, town: Site) -> Mosaic {
  if town == capital { empire.edict.picture } else { empire.province(town).report.belief }
}

// Moves the picture toward the empire as it now is.
pub fn Scene.follow(edit self, empire: Empire, seconds: F32) {
  roads = empire.network.roads
  if @paved.keys() != roads {
    @paved = Map.of(roads, road => (road, @paved.get(road) else paving_of(empire, road, age: 0)))
    @standing = gpu.Buffer.of(scenery.clear_for(@planted, empire.atlas, roads))
  }

  for _, edit paving in @paved { paving.age += seconds }
  for town, edit flag in @flags { flag.fly(flown_at(empire, town), seconds) }
  for site, edit building in @buildings { building.show(empire.mischief.get(site), seconds) }
  for province in empire.provinces {
    @domains[province.plan.seat].show(province.report.verdict(), seconds)
  }
}

pub fn Scene.draw(self, canvas: HTMLCanvasElement, world: World, focus: Focus, camera: Camera2d) {
  empire = world.empire
  frame = Frame.new(canvas)
  easel = Easel { pixel: camera.size.y / F32(frame.height), time: F32(empire.time % 3600.0) }
  (plans, chosen) =
    (empire.provinces.map(province => province.plan), empire.province(focus.chosen_seat).plan)
  frame.render_to_screen(palette.silk, (edit pass) => {
    pass.camera = camera
    @draw_land(edit pass, empire, easel)
    draw_ribbons(edit pass, marks.ribbons_for(chosen, empire.atlas), easel)
    draw_riders(edit pass, empire, easel)
    draw_sketches(edit pass, focus.drag?.sketches(empire) else [], easel)
    @draw_buildings(edit pass, easel)
    @draw_flags(edit pass, empire, easel)
    draw_rings(edit pass, marks.rings_for(plans, chosen, empire.atlas), easel)
    if world.fox is some(fox) { draw_fox(edit pass, Vixen.of(fox, empire), easel) }
  })
}

fn Scene.draw_land(self, edit pass: RenderPass, empire: Empire, easel: Easel) {
  (land, domains) = (empire.atlas.terrain, gpu.Buffer.of(@domains))
  pass.fill(pixel => ground.color_at(pixel.position_2d(), land, domains.items(), easel))
  pass.draw_quads(
    gpu.Buffer.of(@paved.values()),
    :premultiplied,
    paving => paving.quad(),
    (pixel, paving) => paving.color_at(pixel.position_2d(), land, easel),
  )
  pass.draw_quads(
    @standing,
    :premultiplied,
    feature => feature.quad(),
    (pixel, feature) => feature.color_at(pixel.position_2d(), easel),
  )
}

fn Scene.draw_buildings(self, edit pass: RenderPass, easel: Easel) {
  pass.draw_quads(
    gpu.Buffer.of(@buildings),
    :premultiplied,
    building => building.quad(),
    (pixel, building) => building.color_at(pixel.position_2d(), easel),
  )
}

fn draw_riders(edit pass: RenderPass, empire: Empire, easel: Easel) {
  pass.draw_quads(
    gpu.Buffer.of(empire.riders().map(rider => Horseman.of(rider, empire.atlas))),
    :premultiplied,
    horseman => horseman.quad(),
    (pixel, horseman) => horseman.color_at(pixel.position_2d(), easel),
  )
}

fn Scene.draw_flags(self, edit pass: RenderPass, empire: Empire, easel: Easel) {
  pass.draw_quads(
    gpu.Buffer.of(@flags),
    :premultiplied,
    flag => flag.quad(),
    (pixel, flag) => flag.color_at(pixel.position_2d(), easel),
  )

  slots = empire.provinces.flat_map(
    province => flags.slots_under(@flags[province.plan.seat].center, province.report.copies)
  )
  pass.draw_quads(
    gpu.Buffer.of(slots),
    :premultiplied,
    slot => slot.quad(),
    (pixel, slot) => slot.color_at(pixel.position_2d(), easel),
  )
}

fn draw_ribbons(edit pass: RenderPass, ribbons: [Ribbon], easel: Easel) {
  pass.draw_quads(
    gpu.Buffer.of(ribbons),
    :premultiplied,
    ribbon => ribbon.quad(),
    (pixel, ribbon) => ribbon.color_at(pixel.position_2d(), easel),
  )
}

fn draw_rings(edit pass: RenderPass, rings: [Ring], easel: Easel) {
  pass.draw_quads(
    gpu.Buffer.of(rings),
    :premultiplied,
    ring => ring.quad(),
    (pixel, ring) => ring.color_at(pixel.position_2d(), easel),
  )
}

fn draw_sketches(edit pass: RenderPass, sketches: [Sketch], easel: Easel) {
  pass.draw_quads(
    gpu.Buffer.of(sketches),
    :premultiplied,
    sketch => sketch.quad(),
    (pixel, sketch) => sketch.color_at(pixel.position_2d(), easel),
  )
}

fn draw_fox(edit pass: RenderPass, fox: Vixen, easel: Easel) {
  pass.draw_quads(
    gpu.Buffer.of([fox]),
    :premultiplied,
    vixen => vixen.quad(),
    (pixel, vixen) => vixen.color_at(pixel.position_2d(), easel),
  )
}

// Paints the whole picture, from the ground up.
import browser
import gpu
import graphics { Frame, RenderPass }
import ../court/empire { Empire }
import ../court/rings
import ../court/world { World }
import ../drag { Drag }
import ../land/course { Course }
import ../land/sites { province_count }
import ../lens { Lens }
import ../rules/mosaic { Mosaic }
import ../rules/network { Road, Site, capital }
import ./brush { Easel, Figure }
import ./buildings { Building }
import ./drifters
import ./fireworks
import ./flags { Flag }
import ./ground { Domain }
import ./light
import ./marks { Ribbon, Ring }
import ./palette
import ./riders { Horseman }
import ./roads { Paving }
import ./scenery { Feature }
import ./sketches { Sketch }
import ./vixen { Vixen }

// What the player is attending to.
pub data Focus { chosen_seat: Site, drag: Drag? }

// What's kept from frame to frame. `standing` is the scenery that's clear of the `paved` roads.
// The capital and each seat have a domain and a flag, in the order of their sites.
pub type Scene {
  planted: List<Feature>,
  standing: gpu.Buffer<Feature>,
  paved: Map<Road, Paving>,
  domains: List<Domain>,
  flags: List<Flag>,
  buildings: List<Building>,
  seconds_finished: F32 = 0,
  seconds_caught: F32 = 0,
}

pub fn Scene.new(empire: Empire) -> Scene {
  atlas = empire.atlas
  planted = scenery.plant(atlas)
  Scene {
    standing: gpu.Buffer.of(scenery.clear_for(planted, atlas, empire.network.roads)),
    planted,
    paved: Map.of(empire.network.roads, road => (road, paving_of(empire, road, age: 10))),
    buildings: atlas.places.map(place => Building.of(place)),
    domains: List.filled_by(province_count + 1, town => Domain.of(atlas, town)),
    flags: List.filled_by(
      province_count + 1,
      town => Flag(atlas.places[town].flag(), flown_at(empire, town)),
    ),
  }
}

fn paving_of(empire: Empire, road: Road, age: F32) -> Paving {
  Paving { course: Course.between(empire.atlas, road.a, road.b), land: empire.atlas.terrain, age }
}

fn flown_at(empire: Empire, town: Site) -> Mosaic {
  if town == capital { empire.edict.picture } else { empire.province(town).report.belief }
}

// Moves the picture toward the world as it now is.
pub fn Scene.follow(edit self, world: World, seconds: F32) {
  empire = world.empire
  roads = empire.network.roads
  if @paved.keys() != roads {
    @paved = Map.of(roads, road => (road, @paved.get(road) else paving_of(empire, road, age: 0)))
    @standing = gpu.Buffer.of(scenery.clear_for(@planted, empire.atlas, roads))
  }

  for _, edit paving in @paved { paving.age += seconds }
  @seconds_finished = if empire.safe_count() == province_count {
    @seconds_finished + seconds
  } else {
    0
  }

  @seconds_caught = if world.outcome?.is_caught == true { @seconds_caught + seconds } else { 0 }
  for town, edit flag in @flags { flag.fly(flown_at(empire, town), seconds) }
  for site, edit building in @buildings { building.show(empire.mischief.get(site), seconds) }
  for province in empire.provinces {
    @domains[province.plan.seat].show(province.report.verdict(), seconds)
  }
}

pub fn Scene.draw(self, canvas: HTMLCanvasElement, world: World, focus: Focus, lens: Lens) {
  var frame = Frame.new(canvas)
  (empire, camera) = (world.empire, lens.camera())
  easel = Easel { pixel: camera.size.y / F32(frame.height), time: F32(empire.time % 3600.0) }
  horsemen = empire.riders().map(rider => Horseman.of(rider, empire.atlas))
  ribbons = marks.ribbons_for(empire.province(focus.chosen_seat).plan, empire.atlas)
  lanterns = light.lanterns(@buildings, horsemen, light.darkness(empire.time))
  daylight = light.daylight(empire.time).opaque()
  lighting = frame.render_to_texture(400, 300, daylight, (edit pass) => {
    pass.camera = camera
    draw_all(edit pass, lanterns, easel)
  })

  frame.render_to_screen(palette.silk, (edit pass) => {
    pass.camera = camera
    @draw_land(edit pass, empire, easel)
    draw_all(edit pass, ribbons, easel)
    draw_all(edit pass, horsemen, easel)
    draw_all(edit pass, @buildings, easel)
    pass.fill_with_alpha(:multiply, pixel => pixel.sample(lighting, pixel.uv))
    @draw_signs(edit pass, world, focus, easel, lens.scale())
  })
}

fn Scene.draw_land(self, edit pass: RenderPass, empire: Empire, easel: Easel) {
  (land, domains) = (empire.atlas.terrain, gpu.Buffer.of(@domains))
  pass.fill(pixel => ground.color_at(pixel.position_2d(), land, domains.items(), easel))
  draw_all(edit pass, @paved.values(), easel)
  draw_kept(edit pass, @standing, easel)
  draw_all(edit pass, drifters.junks(land, empire.time), easel)
  draw_all(edit pass, drifters.mists(empire.time), easel)
}

// These are drawn after the night's shade, so that they can be read at any hour.
fn Scene.draw_signs(
  self,
  edit pass: RenderPass,
  world: World,
  focus: Focus,
  easel: Easel,
  scale: F32,
) {
  empire = world.empire
  slots = empire.provinces.flat_map(
    province => flags.slots_under(@flags[province.plan.seat].center, province.report.copies)
  )
  ringed = rings.due(empire, focus.chosen_seat)
  draw_all(edit pass, focus.drag.map(drag => sketches.for_drag(drag, empire)) else [], easel)
  draw_all(edit pass, @flags, easel)
  draw_all(edit pass, slots, easel)
  draw_all(edit pass, marks.rings_for(ringed, empire.atlas, scale), easel)
  if world.fox is some(fox) { draw_all(edit pass, [Vixen.of(fox, empire)], easel) }
  draw_all(edit pass, fireworks.bursts(@flags.map(flag => flag.center), @seconds_finished), easel)
  if world.outcome is some(outcome) {
    house = empire.atlas.at(outcome.house)
    draw_all(edit pass, fireworks.for_a_catch(house, @seconds_caught), easel)
    draw_all(edit pass, [marks.arrows_at(house, scale)], easel)
  }
}

fn draw_all<T: Figure + Plain>(edit pass: RenderPass, figures: [T], easel: Easel) {
  draw_kept(edit pass, gpu.Buffer.of(figures), easel)
}

fn draw_kept<T: Figure + Plain>(edit pass: RenderPass, figures: gpu.Buffer<T>, easel: Easel) {
  pass.draw_quads(
    figures,
    :premultiplied,
    figure => figure.quad(),
    (pixel, figure) => figure.color_at(pixel.position_2d(), easel),
  )
}

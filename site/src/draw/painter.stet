// Puts a frame together, from the bottom up.
import browser
import ../outlook { Prospect }
import ../rules/forecast { Fix }
import ../rules/harbor { Harbor }
import ../rules/point { Point }
import ../status { status_of }
import ../survey/layout { Layout }
import ../words
import ./backdrop { Backdrop }
import ./boats { Motion }
import ./courses
import ./lens { Lens }
import ./marks
import ./pose { Pose }
import ./shapes { Pen }
import ./tags { Plate, Tag }
import ./town
import ./weather

// What a frame shows. It's a share of the way through the minute from `harbor` to `next`.
pub data Scene {
  harbor: read Harbor,
  next: read Harbor,
  share: F64,
  chosen: Int,
  track: [Fix],
  prospects: [Prospect],
  blocked_line: [Point],
  last_stop: Point?,
}

pub type Painter {
  pen: Pen,
  lens: Lens,
  layout: Layout,
  backdrop: Backdrop,
  poses: List<Pose>,
  seconds: F64 = 0.0,
}

pub fn Painter.new(pen: Pen, lens: Lens, layout: Layout, harbor: Harbor) -> Painter {
  chart = harbor.chart.value
  poses = harbor.boats.map(boat => Pose(boat, boat, 0.0, chart, 0.0))
  Painter { pen, lens, layout, backdrop: Backdrop(pen, lens, layout, chart), poses }
}

// A painter serves for one harbor, at one size.
pub fn Painter.suits(self, lens: Lens, layout: Layout) -> Bool {
  @lens == lens and @layout.seed == layout.seed
}

// Returns where each boat's tag went, by her id.
pub fn Painter.paint(edit self, scene: Scene, elapsed_seconds: F64) -> List<(Int, Plate)> {
  harbor = scene.harbor
  if not Window.matches_media("(prefers-reduced-motion: reduce)") { @seconds += elapsed_seconds }
  for id, edit pose in @poses {
    target =
      Pose(harbor.boats[id], scene.next.boats[id], scene.share, harbor.chart.value, pose.heading)
    pose.glide(target, elapsed_seconds)
  }

  chosen = harbor.boats[scene.chosen]
  draft = if chosen.is_home() { some(chosen.draft()) } else { none }
  @backdrop.draw(@pen, @layout, harbor.chart.value, harbor.level(), draft)
  @draw_weather(harbor)
  marks.draw_signboards(@pen, @lens, @layout)
  for boat in harbor.boats { courses.draw_orders(@pen, boat) }
  courses.draw_legs_beyond(@pen, chosen, scene.track[scene.track.size - 1])
  courses.draw_track(@pen, scene.track)
  if scene.last_stop is some(stop) { courses.draw_last_stop(@pen, stop) }
  courses.draw_blocked_line(@pen, scene.blocked_line)
  for id in 0..harbor.boats.size { @draw_boat(scene, id) }
  @draw_tags(scene)
}

fn Painter.draw_weather(self, harbor: Harbor) {
  weather.draw_wavelets(@pen, harbor, @seconds)
  lamps = @poses.map(pose => pose.spot) + @layout.docks.map(dock => dock.offing(-45.0))
  lighthouse = town.lighthouse(@layout, harbor.chart.seabed)
  weather.draw_night(@pen, weather.darkness(harbor.minute), lamps, lighthouse, @seconds)
}

fn Painter.draw_boat(self, scene: Scene, id: Int) {
  boat = scene.harbor.boats[id]
  pose = @poses[id]
  if pose.is_offstage() { return }
  if id == scene.chosen {
    shapes.ring(@pen, pose.spot, 37.0, "rgb(255 255 255 / 0.75)", 1.6)
  }

  var motion = Motion.still
  if scene.next.boats[id].position != boat.position { motion = :sailing }
  if scene.harbor.is_aground(id) { motion = :aground }
  shapes.placed(@pen, pose.spot, pose.heading, () => boats.draw(@pen, boat, motion, @seconds))
  if boat.place is :moored(berth, _) and boat.is_working() {
    quayside = @layout.dock(berth).offing(-16.0)
    boats.draw_cargo(@pen, pose.spot, quayside, berth.sells_fuel, @seconds + F64(id) * 0.3)
  }

  if boat.hold.aboard > 0 and scene.harbor.minute >= boat.ice_until {
    boats.draw_gulls(@pen, pose.spot, @seconds)
  }
}

fn Painter.draw_tags(self, scene: Scene) -> List<(Int, Plate)> {
  home = scene.harbor.ids_at_home()
  names = home.map(id => @name_tag(scene.harbor, id))
  keep_clear = @poses.map(pose => pose.spot)
    + @layout.docks.map(marks.signboard_of)
    + courses.shoals_on(scene.track)
  sea_name = marks.sea_name_plate(@pen, @lens)
  plates = tags.draw(@pen, @lens, names + forecast_tags(scene), keep_clear, sea_name)
  List.filled_by(home.size, index => (home[index], plates[index]))
}

fn Painter.name_tag(self, harbor: Harbor, id: Int) -> Tag {
  vessel = harbor.boats[id].vessel
  status = status_of(harbor, id)
  text = if status.tone == :busy { vessel.title } else { "{vessel.title} · {status.brief}" }
  Tag { spot: @poses[id].spot, text, tone: status.tone, color: vessel.color }
}

fn forecast_tags(scene: Scene) -> List<Tag> {
  ahead = scene.prospects.filter(
    it => it.minute > scene.harbor.minute and it.kind is :grounding | :arrival | :no_room
  )
  ahead.map(prospect => Tag {
    spot: prospect.position.vector(),
    text: "{words.clock(prospect.minute)} {prospect.brief}",
    tone: if prospect.is_trouble() { :trouble } else { :busy },
    color: scene.harbor.boats[scene.chosen].vessel.color,
  })
}

// Gathers the things that stand above the ground, and so cast shadows.
import gpu
import graphics { RenderPass }
import shading { Camera2d, Vec2 }
import ../rules/game { Game }
import ../rules/gardens { Neighbor }
import ./canes { Stalk }
import ./dabs { Dab }
import ./earthworks
import ./fence { fence }
import ./furniture { croquet, on_patio }
import ./leaves { Leaf }
import ./neighbors
import ./obstacles { Shape }
import ./shrubs
import ./weather { Weather }
import ./wildlife

// These are drawn in this order.
pub type Standing {
  shrubs: gpu.Buffer<Leaf>,
  shapes: List<Shape>,
  dabs: List<Dab>,
  leaves: gpu.Buffer<Leaf>,
  figures: List<Dab>,
}

pub fn Standing.new(
  game: Game,
  stalks: [Stalk],
  gaze: Vec2,
  camera: Camera2d,
  weather: Weather,
) -> Standing {
  shapes = obstacles.shapes_in(game.garden)
  fixtures = fence + croquet + shapes.filter(shape => shape.kind == :patio).flat_map(on_patio)
  people = Neighbor.all.flat_map(who => neighbors.dabs_of(who, game.grove.network, weather))
  Standing {
    shrubs: shrubs.foliage(camera, weather),
    shapes: shapes.filter(shape => shape.height() > 0),
    dabs: fixtures + earthworks.barriers(game, weather) + stalks.flat_map(stalk => stalk.culm()),
    leaves: canes.foliage(stalks, gaze, weather),
    figures: people + wildlife.cat(weather) + wildlife.butterflies(weather),
  }
}

pub fn Standing.draw(self, edit pass: RenderPass, weather: Weather) {
  leaves.draw(edit pass, @shrubs, weather)
  obstacles.draw(edit pass, @shapes, weather)
  dabs.draw(edit pass, @dabs, weather)
  leaves.draw(edit pass, @leaves, weather)
  dabs.draw(edit pass, @figures, weather)
}

pub fn Standing.draw_shadows(self, edit pass: RenderPass, weather: Weather) {
  leaves.draw_shadows(edit pass, @shrubs, weather)
  obstacles.draw_shadows(edit pass, @shapes)
  dabs.draw_shadows(edit pass, @dabs + @figures, weather)
  leaves.draw_shadows(edit pass, @leaves, weather)
}

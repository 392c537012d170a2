// The picture of the table itself: its cloth, its rail, its posts and its pockets.
import gpu
import graphics as g
import shading { Camera2d, Quad, Rgb, Rgba, Vec2, exp, rgb, rgba, saturate, smoothstep, vec2 }
import ./disc { Disc }
import ./framing { Framing, shown }
import ./polygon
import ./setup { Setup }

pub const floor = rgb(0.0027, 0.003, 0.0056)
const cloth = rgb(0.002, 0.0055, 0.016)
const walnut = rgb(0.04, 0.017, 0.01)
const brass = rgb(0.8, 0.5, 0.19)

const rail_width: F32 = 0.07
const toward_lamp = vec2(-0.5, -0.866)

// `distances` holds how far each place is outside the cushions. That's slow to work out, so it's
// only done when the table changes.
pub type Furniture { distances: g.Texture, posts: gpu.Buffer<Disc>, pockets: gpu.Buffer<Disc> }

pub fn Furniture.new(setup: Setup) -> Furniture {
  ring = gpu.Buffer.of(setup.outline.points())
  distances = g.create_writable_texture(480, 352)
  distances.fill((x, y) => {
    point = (vec2(F32(x) + 0.5, F32(y) + 0.5) / vec2(480, 352) - 0.5) * shown
    rgba(polygon.signed_distance(ring.items(), point), 0, 0, 1)
  })

  Furniture { distances, posts: gpu.Buffer.of(setup.posts), pockets: gpu.Buffer.of(setup.pockets) }
}

pub fn Furniture.distance_at(self, point: Vec2) -> F32 {
  beyond_texture = (point.abs() - shown / 2).max(Vec2.zero()).length()
  @distances.sample(framing.fraction_of(point)).r + beyond_texture
}

// The color of the cloth, the rail or the floor at a point.
pub fn Furniture.color_at(self, point: Vec2, pixel: F32) -> Rgb {
  distance = @distance_at(point)
  facing = (@distance_at(point + toward_lamp * 0.01) - distance) / 0.01
  shade = 1 - 0.7 * exp(min(distance, 0) * 14)
  ground = floor * (1 - 0.8 * smoothstep(rail_width + 0.06, rail_width - 0.02, distance))
  (cloth * shade)
    .mix(rail_color(distance, facing, pixel), smoothstep(-pixel, pixel, distance))
    .mix(ground, smoothstep(-pixel, pixel, distance - rail_width))
}

// `facing` is 1 where the outside of the rail faces the lamp, and -1 where its inside does.
fn rail_color(distance: F32, facing: F32, pixel: F32) -> Rgb {
  slope = saturate(distance / rail_width) * 2 - 1
  wood = walnut * (1.1 + slope * facing * 0.8 - slope.powi(4) * 0.5)
  edging = brass * (0.34 - facing * 0.2)
  edging.mix(wood, smoothstep(-pixel, pixel, distance - 0.008))
}

pub fn Furniture.draw_discs(self, edit pass: g.RenderPass, view: Framing) {
  pass.draw_quads(
    @pockets,
    :alpha,
    pocket => Quad.square(pocket.center, pocket.radius + 0.03),
    (pixel, pocket) => pocket_color(pocket, pixel.position_2d(), view.pixel),
  )
  pass.draw_quads(
    @posts,
    :alpha,
    post => Quad.square(post.center, post.radius + 0.03),
    (pixel, post) => post_color(post, pixel.position_2d(), view.pixel),
  )
}

fn post_color(post: Disc, point: Vec2, pixel: F32) -> Rgba {
  (distance, slope) = (post.distance_to(point), (point - post.center) / post.radius)
  gleam = exp((slope - toward_lamp * 0.5).length_squared() * -5)
  top = walnut * (0.9 + slope.dot(toward_lamp) * 0.5) + brass * (gleam * 0.05)
  edging = brass * (0.34 + slope.dot(toward_lamp) * 0.2)
  top.mix(edging, smoothstep(-pixel, pixel, distance + 0.008))
    .with_alpha(smoothstep(pixel, -pixel, distance))
}

fn pocket_color(pocket: Disc, point: Vec2, pixel: F32) -> Rgba {
  (distance, slope) = (pocket.distance_to(point), (point - pocket.center) / pocket.radius)
  far_wall = rgb(0.02, 0.03, 0.05) * (smoothstep(0.3, 1.1, -slope.dot(toward_lamp)) * 0.6)
  lip = rgb(0.2, 0.27, 0.36) * (0.6 - slope.dot(toward_lamp) * 0.3)
  far_wall.mix(lip, smoothstep(-pixel, pixel, distance + 0.006))
    .with_alpha(smoothstep(pixel, -pixel, distance))
}

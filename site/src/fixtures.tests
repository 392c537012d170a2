// Tables and measures that several files of tests share.
import shading { Vec2, vec2 }
import ./course { Course }
import ./disc { Disc }
import ./outline
import ./scenes { Scene }
import ./setup { Setup }

// At the top pace, a frame of a sixtieth of a second.
pub const fast_frame: u32 = 266_667

pub fn is_at(point: Vec2, x: F32, y: F32) -> Bool { (point - vec2(x, y)).length() < 0.0001 }

pub fn square(posts: [Disc] = [], pockets: [Disc] = []) -> Course {
  corners = [vec2(-1, -1), vec2(1, -1), vec2(1, 1), vec2(-1, 1)]
  Course(outline.polygon(corners).cushions(), posts, pockets)
}

// A narrow fan, which goes deep into the crack between a post and the cushion below it.
pub fn into_a_crack(gap: F32 = 0, spread: F32 = 0.00175) -> Setup {
  Setup {
    ..Scene.post.setup(),
    posts: [Disc { center: vec2(0.3, 0.74 - gap), radius: 0.36 }],
    striker: vec2(-0.7, 1.08),
    aim: 0.02,
    spread,
  }
}

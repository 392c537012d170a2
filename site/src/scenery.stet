// All that's drawn of a table apart from its shot. It's slow to make, so it's kept between frames.
import ./furniture { Furniture }
import ./path { Path }
import ./preview { Preview }
import ./setup { Setup }
import ./white_ball { WhitePath }

// While there's a preview, it's drawn in place of the shot.
pub type Scenery {
  pub readonly furniture: Furniture,
  pub readonly white_path: WhitePath,
  pub readonly preview: Preview? = none,
}

pub fn Scenery.new(setup: Setup) -> Scenery {
  Scenery { furniture: Furniture(setup), white_path: WhitePath(Path.of(setup)) }
}

pub fn Scenery.with_preview(setup: Setup) -> Scenery {
  var scenery = Scenery(setup)
  scenery.preview = Preview(setup)
  scenery
}

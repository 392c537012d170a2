// The number of balls in each pocket, written over the table where labels.stet says.
import ./framing
import ./labels
import ./play
import ./session
import ./tally { Place }

pub view PocketCounts() {
  for k, pocket in session.setup.pockets key k {
    if not play.are_pockets_counted { continue }
    place = labels.place_of_count(session.setup.pockets, k)
    at = framing.fraction_of(place) * 100
    <span
      class="held"
      class.inside={place == pocket.center}
      style.left="{at.x}%"
      style.top="{at.y}%"
    >
      {play.figures.tally.at(Place(k + 1)).with_commas()}
    </span>
  }
}

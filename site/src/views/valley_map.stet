// The map of the valley, as it is or as it was.
import browser
import icons { Icon }
import ../art/layout
import ../art/point { Point }
import ../art/scenery
import ../art/shapes { Pen }
import ../art/trails
import ../rules/duck { Temperament }
import ../rules/place { Place }
import ../rules/ring { Link, Ring }
import ./replay

// Its child is the canvas that the ducks are drawn on.
pub view ValleyMap(
  ponds: Ring,
  temperament: Temperament,
  highlighted: Place,
  on.choose: Place,
  children: view(),
) {
  live links = ponds.links(temperament)
  live ribbons = @links.map(link => (link is :linked(_), link is :parted(_)))

  // The land takes a while to paint, so it's kept as a still picture until it would look different.
  fn paint_land(canvas: HTMLCanvasElement) {
    if canvas.get_context("2d") is none { return }
    loop {
      await race(
        () => await shapes.keep_painted(canvas, pen => draw_land(pen, @links)),
        () => await until_land_changes(canvas),
      )
    }
  }

  fn until_land_changes(canvas: HTMLCanvasElement) {
    painted = (shapes.pixel_width(canvas), @ribbons)
    while painted == (shapes.pixel_width(canvas), @ribbons) { _ = await Window.next_frame() }
  }

  <div class="map">
    <canvas
      id="land"
      role="img"
      aria-label="Seven ponds in a ring around a mountain"
      on.mount={await paint_land(element)}
    ></canvas>
    children()
    for pond in Place.all {
      <Signpost pond={pond} is_lit={pond == highlighted} on.press={on.choose(pond)}/>
    }
    for pond in Place.all {
      <LinkBadge ponds={ponds} temperament={temperament} pond={pond} link={@links[Int(pond)]}/>
    }
  </div>
}

fn draw_land(pen: Pen, links: [Link]) {
  shapes.start_picture(pen, layout.width, layout.height)
  scenery.draw_ground(pen)
  for pond in Place.all { trails.draw(pen, pond, links[Int(pond)]) }
  scenery.draw_landmarks(pen)
}

// Centers its children on a point of the map.
view Pin(spot: Point, children: view()) {
  <div
    class="pin"
    style.left="{100.0 * spot.x / layout.width}%"
    style.top="{100.0 * spot.y / layout.height}%"
  >
    children()
  </div>
}

view Signpost(pond: Place, is_lit: Bool, on.press) {
  <Pin spot={layout.signpost(pond)}>
    <button class="plain signpost" aria-pressed={is_lit} on.click={on.press()}>{pond.title}</button>
  </Pin>
}

// Counts the willing pairs that two ponds hold, and plays the courtship of their closest pair.
view LinkBadge(ponds: Ring, temperament: Temperament, pond: Place, link: Link) {
  pair = link.closest() else return
  is_linked = link is :linked(_)
  strength = ponds.link_strength(pond, temperament)
  title =
    "{pond.title} and {pond.next().title} are {if is_linked { "linked" } else { "strangers" }}"

  <Pin spot={layout.waypoint(pond)}>
    <button
      class="plain trail"
      class.linked={is_linked}
      class.parted={not is_linked}
      aria-label={title}
      data-tip="{strength.with_noun("willing pair", "willing pairs")}. Click to watch the closest two ducks."
      on.click={replay.show(
        title,
        "No two ducks from these ponds are closer than this pair.",
        pair,
        temperament,
      )}
    >
      <Icon name={if is_linked { icons.heart } else { icons.heart_crack }}/>"{strength}"
    </button>
  </Pin>
}

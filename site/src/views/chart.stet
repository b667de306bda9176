// The chart of both trees. It follows whoever is being looked at, until it's moved by hand.
import page
import extra/gestures { Motion, Placement }
import extra/zoomable/buttons
import ../chart/camera { Area }
import ../chart/picture { Point, card_height }
import ../rules/joined { person_of }
import ../rules/record { Id }
import ../state/project
import ../state/review
import ./drawing { Drawing }

const smallest_scale = 0.03
const largest_scale = 2.5

pub view Chart() {
  var size = (900.0, 600.0)
  var pointers = gestures.Pointers.new()
  var pressed: Id? = none
  var moved: Placement? = none
  var holds_still = false

  live lit = review.subjects.map(id => person_of(project.work, id))
  live drawn =
    picture.draw(project.work, project.known, review.surroundings, is_comparing: @lit.size == 2)
  live is_cut_down = @drawn.middles.size < project.people_count
  live lit_points = @lit.filter_map(id => @drawn.middles.get(id))
  live whole = camera.area_around(@drawn.middles.values())
  live subject = if @lit_points.is_empty() { @whole } else { camera.area_around(@lit_points) }
  live place = @moved else framing(@whole, @subject, @size)

  task measure {
    await page.watch_rect("#chart", found => {
      if found is some(box) and box.width > 0.0 and box.height > 0.0 {
        @size = (box.width, box.height)
      }
    })
  }

  task follow_subject {
    restart on @lit, @whole

    if not replace(edit @holds_still, false) { @moved = none }
  }

  fn move(motion: Motion?) {
    var next = @place
    next.follow(motion else return, min_scale: smallest_scale, max_scale: largest_scale)
    @moved = if motion?.scale == 0.0 { framing(@whole, @whole, @size) } else { next }
  }

  // A card that's tapped is in view already, so the chart holds still unless it has to be redrawn.
  fn lift(pointer: PointerEvent) {
    is_tap = @pointers.lift(pointer)
    id = @pressed.take() else return
    if not is_tap { return }
    if not @is_cut_down and @lit != [id] { (@moved, @holds_still) = (@place, true) }
    review.open_person(id)
  }

  <div class="frame">
    <svg
      id="chart"
      role="img"
      aria-label="Family chart. The arrow keys move it, and + and - zoom."
      tabindex="0"
      on.pointerdown={if event.button == 0 { @pointers.press(event) }}
      on.pointermove={move(@pointers.move(event))}
      on.pointerup={lift(event)}
      on.pointercancel={
        @pointers.cancel(event)
        @pressed = none
      }
      on.wheel={
        event.prevent_default()
        move(gestures.wheel(event))
      }
      on.keydown={
        motion = gestures.key(event, @size.0, @size.1) else return
        event.prevent_default()
        move(motion)
      }
    >
      <g
        class.following={@moved is none}
        style.translate="{@place.x}px {@place.y}px"
        style.scale="{@place.scale}"
      >
        <Drawing drawn={@drawn} lit={@lit} on.press={@pressed = value}/>
        if @lit_points is [a, b] { <Thread key="{a.x} {a.y} {b.x} {b.y}" a={a} b={b}/> }
      </g>
    </svg>
    <buttons.Buttons
      can_zoom_in={@place.scale < largest_scale}
      can_zoom_out={@place.scale > smallest_scale}
      on.zoom={move(Motion { x: @size.0 / 2.0, y: @size.1 / 2.0, scale: value })}
    />
  </div>
  <p class="caption">
    if @is_cut_down {
      <strong>
        "Showing the nearest {@drawn.middles.size} of {project.people_count.with_commas()} people. "
      </strong>
    }
    <span class="wide-only">
      "Click anyone to see their sources. A dotted line is a parent who's still in question."
    </span>
  </p>
}

// An arch between the two people who are being asked about.
view Thread(a: Point, b: Point) {
  (start, end) = (a.y - card_height / 2 - 5, b.y - card_height / 2 - 5)
  (middle, top) = ((a.x + b.x) / 2, min(start, end) - 18)

  <g class="thread">
    <path d="M{a.x} {start}C{a.x} {top} {a.x} {top} {middle} {top}C{b.x} {top} {b.x} {top} {b.x} {end}"/>
    <circle cx={middle} cy={top} r="11"/>
    <text x={middle} y={top + 5}>"?"</text>
  </g>
}

fn framing(whole: Area, subject: Area, size: (F64, F64)) -> Placement {
  shot = camera.frame(whole, subject, size.0, size.1)
  Placement { x: shot.x, y: shot.y, scale: shot.scale }
}

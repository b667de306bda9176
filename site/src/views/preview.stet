// The first screen's picture, in which two trees grow together by the page's real proposals.
import ../chart/camera
import ../chart/picture { Picture }
import ../evidence/lookalikes { find_lookalikes }
import ../evidence/profiles { profiles_of }
import ../evidence/proposals { propose }
import ../examples { Example }
import ../rules/archive { Side }
import ../rules/merge { Merge, Topic }
import ../rules/record { Role }
import ./drawing { Drawing }

// The picture before any match, and after each.
fn stages() -> List<Picture> {
  var work = Merge(Example.campbells.archive()) catch _ { panic("the examples have no loops") }
  known = profiles_of(work.archive())
  alike = find_lookalikes(work, known)
  choices = Map.of(Role.all, role => (Topic.parent(role), Side.first))
  var pictures: List<Picture> = [picture.draw(work, known, [])]
  while propose(work, known, alike).first() is some(next) {
    work.accept(next.pair, choices) catch _ { break }
    pictures.push(picture.draw(work, known, []))
  }

  pictures
}

pub view Preview() {
  var pictures = stages()
  var stage = 0
  live whole = camera.area_around(@pictures[0].middles.values())
  live width_now = camera.area_around(@pictures[@stage].middles.values()).width

  task play {
    if Window.matches_media("(prefers-reduced-motion: reduce)") { @stage = @pictures.size - 1 }
    while @stage < @pictures.size - 1 {
      await sleep(1800ms)
      @stage += 1
    }
  }

  <svg
    viewBox="{@whole.left} {@whole.top} {@whole.width} {@whole.height}"
    role="img"
    aria-label="Two family trees growing into one"
  >
    <g style.translate="{(@whole.width - @width_now) / 2.0}px 0">
      <Drawing drawn={@pictures[@stage]}/>
    </g>
  </svg>
}

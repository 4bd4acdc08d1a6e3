// The dialog in which to choose a reef.
import icons { Icon }
import widgets/dialog { Dialog }
import ./destination { Destination }
import ./game
import ./invent { Depth }
import ./logbook { voyage_destinations }
import ./stars { StarRow }
import ./travel

pub view Atlas(on.close) {
  var today = travel.today()

  fn visit(destination: Destination) {
    if destination != game.destination { travel.go_to(destination) }
    on.close()
  }

  <Dialog class="atlas" aria-label="Reefs" on.close={on.close()}>
    <header>
      <h2>"The voyage"</h2>
      <p class="total">
        "{travel.logbook.voyage_stars()} of {3 * voyage_destinations().size} stars"
      </p>
      <button class="icon" aria-label="Close" on.click={on.close()}><Icon name={icons.x}/></button>
    </header>
    <div class="reefs">
      for reef in voyage_destinations() key reef.code() {
        <ReefButton reef={reef} label="{reef.code()}. {reef.title()}" on.choose={visit(reef)}/>
      }
    </div>
    <h2>"Farther out"</h2>
    <div class="reefs">
      <ReefButton reef={@today} label="Today's reef" on.choose={visit(@today)}/>
      for depth in Depth.all {
        <button aria-label="New {depth.name} reef" on.click={visit(travel.somewhere_new(depth))}>
          "New {depth.name} reef"<small>"{depth.efforts.size} caves"</small>
        </button>
      }
    </div>
  </Dialog>
}

view ReefButton(reef: Destination, label: Str, on.choose) {
  is_here = reef == game.destination

  <button aria-current={if is_here { "true" }} autofocus={is_here} on.click={on.choose()}>
    <span class="name">{label}</span>
    <StarRow stars={travel.logbook.stars(reef.code())}/>
  </button>
}

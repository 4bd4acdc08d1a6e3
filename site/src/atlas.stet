// The dialog in which to choose a reef.
import storage
import ./destination { Destination }
import ./dialog { CloseButton, Dialog }
import ./game
import ./invent { Depth }
import ./locker
import ./logbook { voyage_destinations }
import ./stars { Badge, StarRow }
import ./travel

pub view Atlas(on.close) {
  var today = travel.today()
  var under_way = locker.under_way()
  live far_reefs = @under_way.filter(reef => reef is not :chapter(_))

  // Another tab may play while this is open, and a swim here may still be going on.
  live other_tabs =
    storage.watch(locker.key_prefix, on.outside_change: @under_way = locker.under_way())
  task follow_dive {
    restart on game.dive

    @under_way = locker.under_way()
  }

  fn visit(destination: Destination) {
    if destination != game.destination { travel.go_to(destination) }
    on.close()
  }

  <Dialog class="atlas" aria-label="Reefs" on.close={on.close()}>
    <header>
      <h2>"The voyage"</h2>
      <div class="totals">
        <p class="total">
          "{travel.logbook.voyage_stars()} of {3 * voyage_destinations().size} stars"
        </p>
        <p class="badges">
          "{travel.badges.voyage_count()} of {voyage_destinations().size} unaided"
        </p>
      </div>
      <CloseButton on.close={on.close()}/>
    </header>
    <div class="reefs">
      for reef in voyage_destinations() key reef.code() {
        <ReefButton
          reef={reef}
          label="{reef.code()}. {reef.title()}"
          under_way={@under_way}
          on.choose={visit(reef)}
        />
      }
    </div>
    <h2>"Farther out"</h2>
    <div class="reefs">
      <ReefButton
        reef={@today}
        label="Today's reef"
        under_way={@under_way}
        on.choose={visit(@today)}
      />
      for depth in Depth.all {
        <button aria-label="New {depth.name} reef" on.click={visit(travel.somewhere_new(depth))}>
          "New {depth.name} reef"<small>"{depth.efforts.size} caves"</small>
        </button>
      }
    </div>
    if not @far_reefs.is_empty() {
      <h2>"Under way farther out"</h2>
      <div class="reefs unfinished">
        for reef in @far_reefs key reef.code() {
          <ReefButton
            reef={reef}
            label={reef.title()}
            under_way={@under_way}
            on.choose={visit(reef)}
          />
        }
      </div>
    }
  </Dialog>
}

view ReefButton(reef: Destination, label: Str, under_way: [Destination], on.choose) {
  is_here = reef == game.destination

  <button aria-current={if is_here { "true" }} autofocus={is_here} on.click={on.choose()}>
    <span class="name">{label}</span>
    <StarRow stars={travel.logbook.stars(reef.code())}/>
    if travel.badges.codes.has(reef.code()) { <Badge/> }
    if under_way.has(reef) { <small class="under-way">"Under way"</small> }
  </button>
}

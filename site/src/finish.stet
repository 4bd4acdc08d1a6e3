// The card that's shown once the fish reaches the open sea.
import icons { Icon }
import ./game
import ./panel { Trail }
import ./stars { Badge, StarRow }
import ./travel

pub view Finish() {
  (changes, par, has_pearl) = (game.dive.change_count(), game.level.par(), game.dive.has_pearl)
  stars = game.stars
  is_voyage_over = game.destination == :chapter(12) and travel.logbook.first_unfinished() is none

  // `data-cover` has taps.stet ignore the second half of a double tap that closes the card.
  <section class="finish" aria-label="Result" data-cover="">
    <h2>
      if is_voyage_over { "The voyage is complete!" } else { "Open sea!" }
    </h2>
    <div class="score"><StarRow stars={stars}/></div>
    if game.mark == :unaided { <Badge/> }
    <ul>
      <Feat is_done={true} text="Out of the reef in {changes.with_noun("change", "changes")}"/>
      <Feat is_done={has_pearl} text={if has_pearl { "Pearl found" } else { "Pearl left behind" }}/>
      <Feat is_done={stars == 3} text="With the pearl, in {par} changes or fewer"/>
    </ul>
    <Trail/>
    <footer>
      <button on.click={game.obey(:restart)}>"Swim it again"</button>
      <button class="primary" autofocus on.click={travel.go_to(travel.after(game.destination))}>
        "Next reef"<Icon name={icons.arrow_right}/>
      </button>
    </footer>
  </section>
}

view Feat(is_done: Bool, text: Str) {
  <li class.done={is_done}>
    <Icon name={if is_done { icons.check } else { icons.x }}/>
    <span class="sr-only">
      if is_done { "Done: " } else { "Missed: " }
    </span>
    {text}
  </li>
}

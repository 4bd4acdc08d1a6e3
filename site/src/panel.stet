// The panel beside the reef, with its name, the score so far and a chart of the way up.
import icons { Icon }
import ./dialog { CloseButton, Dialog }
import ./game
import ./layout { Cave }
import ./lookout
import ./sonar { Sonar }
import ./wording { gate_name, gate_need }
import ./words { Word, longest, spell }

pub view Panel(on.choose_reef, on.help) {
  <aside class="panel">
    <h1>"The Pufferfish " <span>"Adds a Letter"</span></h1>
    <hgroup class="reef-name">
      <p>
        <span class="series">{game.destination.series()}</span>
        if game.mark == :helped { <span class="helped">"Helped"</span> }
      </p>
      <h2>{game.destination.title()}</h2>
    </hgroup>
    <Tally/>
    <Chart/>
    <Trail/>
    <div class="controls">
      <Sonar/>
      <div class="tools">
        <button disabled={not game.can_undo} on.click={game.obey(:undo)}>
          <Icon name={icons.undo_2}/><span>"Undo"</span>
        </button>
        <button disabled={not game.can_restart} on.click={game.obey(:restart)}>
          <Icon name={icons.rotate_ccw}/><span>"Restart"</span>
        </button>
        <button disabled={game.dive.is_free()} on.click={game.obey(:hint)}>
          <Icon name={icons.lightbulb}/><span>"Hint"</span>
        </button>
        <button
          aria-pressed={game.is_sonar_on}
          disabled={game.dive.is_free()}
          on.click={game.obey(:switch_sonar(not game.is_sonar_on))}
        >
          <Icon name={icons.radar}/><span>"Sonar"</span>
        </button>
        <button aria-pressed={lookout.is_overview} on.click={lookout.toggle_overview()}>
          <Icon name={icons.zoom_out}/><span>"Zoom"</span>
        </button>
        <button on.click={on.choose_reef()}><Icon name={icons.map}/><span>"Reefs"</span></button>
        <button on.click={on.help()}><Icon name={icons.life_buoy}/><span>"Help"</span></button>
      </div>
    </div>
  </aside>
}

view Tally() {
  <dl class="tally">
    <div><dt>"Changes"</dt><dd>"{game.dive.change_count()}"</dd></div>
    <div><dt>"Par"</dt><dd>"{game.level.par()}"</dd></div>
    <div class.found={game.dive.has_pearl}>
      <dt>"Pearl"</dt>
      <dd>
        if game.dive.has_pearl { "Found" } else { "Needs {Char(game.dive.oyster.letter)}" }
      </dd>
    </div>
  </dl>
}

// A small window has no room for the chart in the panel, so it has this over the reef instead.
pub view ChartButton() {
  var is_open = false

  <button class="open-chart" on.click={@is_open = true}><Icon name={icons.layers}/>"Chart"</button>
  if @is_open {
    <Dialog class="chart-dialog" aria-label="Chart" on.close={@is_open = false}>
      <header>
        <h2>{game.destination.title()}</h2>
        <CloseButton on.close={@is_open = false}/>
      </header>
      <Chart/>
    </Dialog>
  }
}

// The chart lists the caves as the picture stacks them, with the deepest last.
view Chart() {
  <ol class="chart" aria-label="The way up">
    <li class="sea" aria-current={if game.dive.is_free() { "location" }}>
      "Open sea"
    </li>
    for i, cave in game.level.caves.reversed() key i {
      <CaveRow cave={cave} is_here={cave == game.cave and not game.dive.is_free()}/>
    }
  </ol>
}

view CaveRow(cave: Cave, is_here: Bool) {
  letters = cave.letters(game.dive)

  <li aria-current={if is_here { "location" }}>
    <p class="gate" class.passable={is_here and cave.gate.admits(game.dive.fish.word)}>
      <b>{gate_name(cave.gate)}</b>" {gate_need(cave.gate)}"
    </p>
    <p class="letters">
      for i, letter in letters.sorted() key i { <span class="tile">"{Char(letter)}"</span> }
      if letters.is_empty() { <small>"no letters"</small> }
      if cave.room() < longest { <small>"{cave.room()} wide"</small> }
      if cave.holds_pearl(game.dive) { <small class="pearl">"pearl"</small> }
    </p>
  </li>
}

// Each page of a long dive's words is a list of its own, which is only laid out while it's in view.
pub view Trail() {
  live pages = game.dive.earlier_words.pages

  <div class="trail" role="group" aria-label="Your words">
    for i, page in @pages.value key i { <Words words={page}/> }
    <Words words={game.dive.earlier_words.rest + [game.dive.fish.word]}/>
  </div>
}

view Words(words: [Word]) {
  <ol>
    for i, word in words key i { <li>{spell(word)}</li> }
  </ol>
}

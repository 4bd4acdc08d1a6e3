import browser
import ./atlas { Atlas }
import ./finish { Finish }
import ./game
import ./how_to_play { HowToPlay }
import ./keys
import ./locker
import ./panel { ChartButton, Panel }
import ./sound { MuteButton, Speaker, WebAudio }
import ./stage { Stage }
import ./taps
import ./tray { Tray }

with Speaker = WebAudio {}

// Only `obey` saves a dive, since it's what catches up with other pages first. The other
// exception saves nothing, but stopping a swim counts as using all that the swim does.
claim never uses locker.keep except [game.obey, game.end_swim_and_message]

view Page() {
  var is_choosing_reef = false
  var is_reading_help = false

  <main
    class="game dark"
    on.mount={taps.ignore_echoes(element)}
    on.pointerdown={taps.pointer_down(event)}
    on.pointerup={taps.pointer_up(event)}
    on.keydown={keys.press(event)}
  >
    <Panel on.choose_reef={@is_choosing_reef = true} on.help={@is_reading_help = true}/>
    <Stage/>
    <ChartButton/>
    <MuteButton/>
    <Tray/>
    if game.dive.is_free() { <Finish/> }
    if @is_choosing_reef { <Atlas on.close={@is_choosing_reef = false}/> }
    if @is_reading_help { <HowToPlay on.close={@is_reading_help = false}/> }
  </main>
}

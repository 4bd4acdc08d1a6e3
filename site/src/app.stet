import browser
import ./atlas { Atlas }
import ./finish { Finish }
import ./game
import ./how_to_play { HowToPlay }
import ./keys
import ./panel { ChartButton, Panel }
import ./sound { MuteButton, Speaker, WebAudio }
import ./stage { Stage }
import ./taps
import ./tray { Tray }

with Speaker = WebAudio {}

view Page() {
  var is_choosing_reef = false
  var is_reading_help = false

  <main
    class="game dark"
    on.mount={taps.ignore_echoes(element)}
    on.pointerdown={taps.pointer_down(event)}
    on.pointerup={taps.pointer_up(event)}
    on.keydown={keys.press(event)}
  >
    <Panel on.choose_reef={@is_choosing_reef = true} on.help={@is_reading_help = true}/>
    <Stage/>
    <ChartButton/>
    <MuteButton/>
    <Tray/>
    if game.dive.is_free() { <Finish/> }
    if @is_choosing_reef { <Atlas on.close={@is_choosing_reef = false}/> }
    if @is_reading_help { <HowToPlay on.close={@is_reading_help = false}/> }
  </main>
}

import ./atlas { Atlas }
import ./finish { Finish }
import ./game
import ./keys
import ./panel { Panel }
import ./stage { Stage }
import ./tray { Tray }

view Page() {
  var is_choosing_reef = false

  <main class="game dark" on.keydown={keys.press(event)}>
    <Panel on.choose_reef={@is_choosing_reef = true}/>
    <Stage/>
    <Tray/>
    if game.dive.is_free() { <Finish/> }
    if @is_choosing_reef { <Atlas on.close={@is_choosing_reef = false}/> }
  </main>
}

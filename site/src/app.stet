import ./keys
import ./panel { Panel }
import ./stage { Stage }
import ./tray { Tray }

view Page() {
  <main class="game dark" on.keydown={keys.press(event)}>
    <Panel/>
    <Stage/>
    <Tray/>
  </main>
}

// The dialog that explains the game.
import icons { Icon }
import widgets/dialog { Dialog }
import widgets/shortcuts
import ./keys

pub view Help(on.close) {
  <Dialog class="help" aria-label="How to play" on.close={on.close()}>
    <header>
      <h2>"How to play"</h2>
      <button class="icon" aria-label="Close" on.click={on.close()}><Icon name={icons.x}/></button>
    </header>
    <p class="example" aria-hidden="true">
      for word in ["PAN", "PLAN", "PLANT", "PANT", "ANT"] { <span>{word}</span> }
    </p>
    <p>
      "You're exactly as wide as your word. Swallow a letter that's beside you, or drop one of "
      "your own, and swim up to the open sea. Each change has to leave a listed word of two to six "
      "letters, and you can't swell into rock. A dropped letter stays where it falls."
    </p>
    <div class="sides">
      <section>
        <h3>"In the reef"</h3>
        <ul>
          <li><b>"A gap"</b>" lets through any word that's no wider than it."</li>
          <li><b>"A current"</b>" sweeps you down, unless you fill it from wall to wall."</li>
          <li><b>"A shell"</b>" opens for a word that has its letter, if you fit."</li>
          <li><b>"The oyster"</b>" gives up its pearl if you bring its letter close."</li>
          <li>
            <b>"Three stars"</b>" are for getting out with the pearl, in no more changes than par."
          </li>
        </ul>
      </section>
      <section>
        <h3>"Controls"</h3>
        <p>
          "Tap the water to swim there, and tap or type a letter to swallow or drop it. "
          "A word's number picks it too. To look ahead, drag, press Page Up or Page Down, or hold "
          "Shift with the up and down arrows."
        </p>
        <shortcuts.Sheet class="wide-only" commands={keys.commands}/>
      </section>
    </div>
  </Dialog>
}

// The dialog that explains the game.
import widgets/shortcuts
import ./dialog { CloseButton, Dialog }
import ./keys

pub view HowToPlay(on.close) {
  <Dialog class="how-to-play" aria-label="How to play" on.close={on.close()}>
    <header>
      <h2>"How to play"</h2>
      <CloseButton on.close={on.close()}/>
    </header>
    <p class="example" aria-hidden="true">
      for word in ["PAN", "PLAN", "PLANT", "PANT", "ANT"] { <span>{word}</span> }
    </p>
    <p>
      "You're exactly as wide as your word. Swallow a letter that's beside you, or drop one of "
      "your own, and swim up to the open sea. Each change has to leave a listed word of two to six "
      "letters, and you can't swell into rock. A dropped letter stays where it falls."
    </p>
    <div class="sides">
      <section>
        <h3>"In the reef"</h3>
        <ul>
          <li><b>"A gap"</b>" lets through any word that's no wider than it."</li>
          <li><b>"A current"</b>" sweeps you down, unless you fill it from wall to wall."</li>
          <li><b>"A shell"</b>" opens for a word that has its letter, if you fit."</li>
          <li><b>"The oyster"</b>" gives up its pearl if you bring its letter close."</li>
          <li>
            <b>"Three stars"</b>" are for getting out with the pearl, in no more changes than par."
          </li>
          <li>
            <b>"The chart"</b>" lists each cave's letters and gate. In a small window, press Chart "
            "to open it. It doesn't count as help."
          </li>
        </ul>
        <h3>"Getting help"</h3>
        <ul>
          <li>
            <b>"The best way"</b>" wins the most stars, in the fewest changes. It may begin by "
            "swimming back down, for the pearl or a letter. After that it only goes up, and changes "
            "words only in caves. A hint gives its next step."
          </li>
          <li>
            <b>"Sonar"</b>" shows the stars that following the hints would win, and the changes "
            "still to make. If it finds no way straight up, there may still be a longer one. The "
            "full stop switches it on and off."
          </li>
          <li>
            <b>"Turn back"</b>" is Sonar's offer to undo to the latest point with more stars. "
            "Shift and Backspace takes it too."
          </li>
          <li>
            <b>"An Unaided badge"</b>" is for three stars with no hint and no Sonar. Either one "
            "marks the dive as helped, which costs no stars. Undo doesn't clear that, but Restart "
            "begins a dive that isn't helped."
          </li>
        </ul>
      </section>
      <section>
        <h3>"Controls"</h3>
        <p>
          "Tap the water to swim there, and tap or type a letter to swallow or drop it. "
          "A word's number picks it too. To look ahead, drag, press Page Up or Page Down, or hold "
          "Shift with the up and down arrows."
        </p>
        <shortcuts.Sheet class="wide-only" commands={keys.commands}/>
      </section>
    </div>
  </Dialog>
}

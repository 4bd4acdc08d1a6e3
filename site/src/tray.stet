// The tray under the reef, with a line of advice and the words that the fish can become.
import ./game
import ./pilot { Offer }
import ./wording { hint_text, outlook }
import ./words { spell }

live message = if game.remark is some(remark) {
  remark
} else if game.hint is some(hint) {
  hint_text(hint, game.cave.gate)
} else if game.dive == game.level.start {
  game.destination.advice()
} else {
  outlook(game.dive, game.level.caves)
}

pub view Tray() {
  <section class="tray" aria-label="Words">
    <p role="status" class.remark={game.remark is not none or game.hint is not none}>{@message}</p>
    <div class="offers" class.over={game.dive.is_free()} tabindex="-1">
      <Offers title="Swell" is_swell={true} if_empty="No letter in reach fits"/>
      <Offers title="Shrink" is_swell={false} if_empty="No letter can be dropped"/>
    </div>
  </section>
}

view Offers(title: Str, is_swell: Bool, if_empty: Str) {
  <div role="group" aria-label={title} class.swell={is_swell} class.shrink={not is_swell}>
    <h2>{title}</h2>
    for i, offer in game.offers key spell(offer.word) {
      if offer.is_swell() == is_swell { <OfferButton offer={offer} number={i + 1}/> }
    }
    if not game.offers.any(offer => offer.is_swell() == is_swell) {
      <span class="muted">{if_empty}</span>
    }
  </div>
}

view OfferButton(offer: Offer, number: Int) {
  word = spell(offer.word)
  letter = "{Char(offer.letter)}"
  rest = word[offer.at + (if offer.is_swell() { 1 } else { 0 })..]

  <button
    class="offer"
    class.hinted={game.hint is some(:way_out(:goal(:become(wanted)), _)) and wanted == offer.word}
    class.refused={game.dive.after(:change(offer.change)) is none}
    aria-label="{if offer.is_swell() { "Swell" } else { "Shrink" }} to {word}"
    on.click={game.obey(:make(offer.word))}
  >
    if number <= 9 { <kbd>"{number}"</kbd> }
    <span class="word">
      {word[..offer.at]}
      if offer.is_swell() { <ins>{letter}</ins> }
      {rest}
    </span>
    if not offer.is_swell() { <small>"−{letter}"</small> }
  </button>
}

# The Pufferfish Adds a Letter

A word puzzle in a web page. You're a pufferfish that's exactly as wide as its word. Swell from PAN
to PLAN to PLANT, deflate by another route, and work your way up through the reef to the open sea.

It has a voyage of twelve reefs, a daily reef, and new ones at three depths whenever you like. The
address names the reef, so you can send it to a friend. It's written in Stet, whose pages are
experimental, and it has only been tried in Chromium.

    stet run --watch    # serves it at http://127.0.0.1:8080
    stet prove          # proves the claims
    stet test           # runs the tests, which need Chromium
    stet release        # writes the site to site/dist

## How to play

Tap the water to swim there, or use the arrow keys. Tap or type a letter to swallow or drop it, or
pick a word from the tray. Backspace undoes, `?` gives a hint and `/` shows the whole reef.

- A **gap** lets through any word that's no wider than it.
- A **current** sweeps you down unless you're wedged, filling it from wall to wall.
- A **shell** opens for a word that has its letter, if you also fit.
- The **oyster** gives its pearl to a word that has its letter and comes close.

There's a star for getting out, one for the pearl, and one for doing both within par. Par is the
number of changes in the reef's checked route, which never goes back to a lower cave, so it may
sometimes be beaten.

A few smaller rules:

- Words have two to six letters. The vocabulary has about 4,800, and leaves out any that can't be
  reached from PAN. Changing it changes the daily and uncharted reefs.
- The fish reaches the ring of cells around it. Loose letters don't block it.
- You can strand yourself, by being swept away from letters that you need. Undo goes back to just
  before the last change, sweep or restart. Undo and hints cost nothing.
- The browser keeps your stars and whether the sound is off. A reload starts the current reef over.

## What's proved

Every move goes through `Dive.play`, in site/src/dive.stet. For any reef and any moves:

- Each change inserts or removes exactly one letter, and leaves a word that `is_listed` accepts.
  That `is_listed` agrees with vocabulary.txt is only tested.
- No letter is duplicated or lost. A swallowed one was lying within reach. A dropped one lands
  within reach and not in rock, and no letter moves until it's swallowed.
- The fish covers one cell for each letter. It's never in rock, in a shell without its letter, or
  loose in a current. A change of word never lifts it or moves it past its own ends.
- A refused move changes nothing. Until the fish is out, swelling to a listed word is allowed
  whenever the letter is in reach and there's room. So are shrinking to one and swimming, unless
  rock, a shell or a current is in the way.
- The pearl is won just by reaching the oyster with its letter.

It's also proved that `stars_for` gives stars as above, and that recording a worse dive never takes
one away. That the page passes them the right figures is only tested, and so is how far "within
reach" extends.

**Every reef has a route to the open sea.** Each time that a reef is built, its route is replayed
through `Dive.play`. It's proved that no `Level` exists unless that replay wins the pearl and gets
out. That a reef can be found for a given seed is only tested.

## What's only tested

- The solver, and so that par is as low as it can be without turning back.
- Hints, which lead out in par from the start of each voyage reef, and lead out after random
  wandering unless they say to undo.
- That each gate's sign and advice agree with what can really swim through.
- What keys and taps mean, undo, travel between reefs, and saving.
- What the page shows. Tests read back the figures, the chart and the messages, and check pixels for
  the widths of the fish and the gates. Nothing checks how the sounds sound.

## The code

It's all in site/src.

| Part | Files |
|-|-|
| The rules | words, reef, dive, level, logbook |
| Making and solving reefs | plan, layout, pilot, invent, voyage, destination, hints |
| Reading the player, and answering | intent, wording, keys, lookout |
| The page's state | game, travel |
| The canvas | stage, scene, space, outline, picture, brush and paint_* |
| Around the canvas | app, panel, tray, finish, atlas, help, stars, sound |

The page uses Stet's look, icons, dialog, shortcuts, extra/gestures and extra/undo. It leaves out
toasts, since a message belongs in the one line under the reef where the player is already looking.
It leaves out extra/zoomable, since the camera follows the fish and the arrow keys are for swimming.

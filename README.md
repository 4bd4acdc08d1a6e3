# The Pufferfish Adds a Letter

This is a word puzzle in a web page. You're a pufferfish that's exactly as wide as its word. You
swell and shrink by one letter at a time, to work your way up through a reef to the open sea.

The game has a voyage of twelve reefs, a daily reef, and uncharted ones at three depths whenever you
like. It's written in Stet, whose pages are experimental. It has only been tried in Chromium, and
never on a real phone or with a real screen reader.

## Running it

    stet run --watch    # serves it at http://127.0.0.1:8080
    stet prove          # proves the claims
    stet test           # runs the tests, which need Chromium
    stet release        # writes the site to site/dist

    stet build slow/every_reef.stet && tmp/every_reef    # grows the reefs, in about an hour

## A walk through reef 1

Open http://127.0.0.1:8080/?reef=1, where the fish is PAN. If you've played there before, press
Restart. The directions are the arrow keys.

1. Type L. The fish swallows the L beside it and becomes PLAN, which just fills the first current.
2. Press up once, right four times and up twice, to climb the current.
3. Type T to become PLANT. Press right once, and the oyster gives you its pearl for having a T.
4. Press left twice, up once, left twice and up twice, to climb the second current.
5. Type L and then P. The fish drops them and becomes PANT and then ANT, which fits the gap.
6. Press up once, right four times and up twice, to reach the open sea.

That took four changes, which is par, so the finishing card shows three stars and "Unaided".

## The rules

A *dive* is one attempt at a reef, and a *change* swallows or drops one letter. A reef is a stack of
*caves*, and each has a *gate* above it. The Reefs button opens a dialog in which to choose a reef,
and the Hint and Sonar buttons give *help*.

### Words and letters

- Each change leaves a listed word of two to six letters, and the fish can't swell into rock.
- About 4,800 words are listed, and each can be reached from PAN. They're the original words in
  vocabulary.txt and twenty added words in added_words.txt. Both kinds count on every reef, and
  typing, tapping, the tray of words, hints and Sonar all agree on them.
- The fish reaches the ring of cells around it, so in a gate it reaches letters in two caves. Loose
  letters don't block it.
- A dropped letter falls into empty water beside the fish, or stays behind it if there's none. One
  that's left in a gate counts as being in the cave below.

### Gates, the pearl and stars

- A **gap** lets through any word that's no wider than it.
- A **current** sweeps you down unless you're wedged, filling it from wall to wall. That can strand
  you away from letters that you need.
- A **shell** opens for a word that has its letter, if you also fit.
- The **oyster** gives its pearl to a word that has its letter and comes close.
- There's a star for getting out, one for the pearl, and one for doing both within par. Undo and
  help cost no stars.
- Par is the number of changes in the reef's checked route, which never goes back to a lower cave,
  changes its word in a gate or uses an added word. So you can beat it in a gate on shallow-2021,
  and by an added word on about 3 in 100 daily and uncharted reefs, such as shallow-6000.
- Reef 12's card calls the voyage complete only if all twelve reefs have a star.

### Reefs and addresses

- The address names the reef, so you can send it to a friend. It always opens the same reef with the
  same par, since links, stars and kept dives go by it. So reefs are grown from just the original
  words. Changing vocabulary.txt, or how reefs are invented or carved, would break this.
- If 64 plans in a row come to nothing, a voyage reef with as many caves stands in for a daily or
  uncharted one.

### Taps and keys

- Tap the water to swim there, or use the arrow keys. Tap or type a letter to swallow or drop it, or
  pick a word from the tray.
- To swallow a letter that's tapped or typed, the fish first swims to where there's room. If a typed
  letter could be dropped, and also swallowed after a swim in this cave, the fish swims there and
  asks which word you mean.
- Backspace undoes, and `?` gives a hint. The full stop switches Sonar on and off, and Shift with
  Backspace takes its offer to turn back. Holding those two takes it once, even if Shift is let go
  first.
- After a tap or click that closes a dialog or the finishing card, a second one within half a second
  and 30 pixels does nothing, however slowly the reef opens. Other taps, and all keys, work at once.

### Looking and listening

- `/` shows the whole reef. Page Up and Page Down, or Shift with the up and down arrows, move the
  view by half the canvas's height, and repeat when held.
- Whether you use those keys or drag, the view stops at the surface and the floor, doesn't move
  while zoomed out, and returns to the fish at its next move. Looking never changes the dive.
- A small window has a button that opens the chart of the caves, which isn't help. With Sonar and
  its offer showing, the canvas keeps at least half the height of a window of 360 by 640, or 667 by
  320.
- With the sound on, a swell, a shrink, an explained bump, a sweep, the pearl and getting out each
  play their own sound.

### Undo and Restart

- Undo goes back to just before the last change, sweep or Restart, up to 1,000 times. There's no
  Redo. "Swim it again" is a Restart.
- A swim that's under way, a hint and a remark all end with Undo, Restart or going to another reef.

### Hints and Sonar

- Both go by the *best way* out. A way changes words only in caves and never turns back, but it may
  begin by swimming down any number of caves with the word unchanged, fetching the pearl if it can.
  A fish in a gate counts as being in the cave above.
- The best way wins the most stars, counting the changes and the pearl that you have. Ties go to the
  fewest changes, and then the fewest caves back.
- A hint gives the next step of the best way from where the fish is now, and says if the hints will
  leave the pearl. It may say to undo when the fish isn't quite stranded, since no way ferries
  letters between caves. Nor does a way count on a letter that's left in a gate, if outcrops leave a
  long word no room below it.
- Sonar shows the stars and the changes still to make, or "No way straight up". It names no word or
  letter ahead, and a screen reader hears it when it changes.
- Following the hints from any reading gets you out with just those stars, in just those changes.
  That can be better than the best way, since a change along it can make turning back worthwhile.
- With fewer than three stars or no way, Sonar offers to turn back to the latest point that Undo can
  reach whose reading has more stars, if there is one. Turn back gives exactly what that many Undos
  would. The offer comes within a second, even with 1,000 steps to undo.
- Sonar is off whenever a reef opens, and after Restart. In the open sea it shows nothing and can't
  be switched, and if it was on, Undo brings it back.
- Sonar never holds up a swim, and neither it nor a hint changes the fish, the letters, the changes
  or your stars.

### "Helped" and "Unaided"

- A dive is helped once you ask for a hint or switch Sonar on, and the panel then says "Helped".
  Restart begins one that isn't, so it works on a helped dive even at its start. Undo never clears
  help, and undoing a Restart brings back any help from before it.
- Three stars from a dive that isn't helped earn that reef an "Unaided" badge. A helped dive never
  does, whatever tabs, Backs, Undos and reloads come between, apart from the limit under Several
  pages.
- The finishing card shows the stars and the badge that its dive earned. Reefs shows each reef's
  badge, and counts the voyage's.
- A card that Undo comes back to shows what it showed when the fish got out, whatever help came
  later, though after such help it has "Unaided" only if the reef has that badge. "Helped" never
  shows beside "Unaided". Undoing further, back into the reef, is still helped.
- A dive that was kept before there were badges counts as helped, and stars from then earn none.

### What the browser keeps

- It keeps your stars, your badges, your unfinished dives and whether the sound is off. A star or a
  badge is never lost, even by keeping, dropping or failing to save a dive. A dive is only saved if
  it leaves room for some 500 more reefs' stars and badges.
- Each reef keeps its own dive, which comes back exactly as it was left, or not at all. That covers
  the fish, the loose letters, the pearl, the changes, the words, any help, and every step that Undo
  could take back, a Restart included. A hint's words, a remark and the rest of a swim aren't kept.
- A dive that reaches the open sea isn't kept. It's kept again if you undo or restart.
- The voyage's dives are never dropped. Of the daily and uncharted reefs, the 20 most recently
  played are kept, and a finished one gives up its place. Undo, Restart and asking for help count as
  playing. Opening a reef and a refused move don't.
- Reefs marks a reef "Under way" if its kept dive isn't at its start, so help alone doesn't mark it.
  It lists the daily and uncharted ones that are under way, latest played first.
- A saved dive that's damaged, or that the rules couldn't have led to, is ignored. So nothing saved
  can give you a word, a letter, a pearl or a count of changes that playing that reef couldn't. But
  Reefs only goes by a checksum, since growing 32 reefs takes seconds. A dive that's forged with a
  good one is marked until its reef is opened, which discards it.
- If the browser won't save a dive, the game plays on without a word, and that reef's older save is
  dropped. A browser that crashes may lose its last minute of saves, and the dive is then as it was
  before those.
- An older copy of the game discards a kept dive that uses a word or a step that it doesn't know,
  such as ROAN or "~!".
- A long dive makes neither moving nor opening noticeably slower. Its list of words starts a new
  line after every hundred.

### Several pages

- No page erases newer play. When its reef has been played elsewhere, a page catches up with the
  kept dive, its help and its Undo, as a reload would. It does so by the time you look at it, in
  another tab or by Back, and before it takes any move, Undo, Restart or request for help. A page
  whose reef nobody else has played is left alone.
- Catching up ends any swim, hint and remark, and switches Sonar off. It plays no sound, saves
  nothing, and doesn't count as playing.
- A press that makes a page catch up acts on the newer dive. But a word from the tray is made only
  if it's still on offer, Turn back does nothing, and switching Sonar off leaves it off.
- There's one limit. Where no dive is kept, as after a finish elsewhere or a failed save, a page
  keeps the dive that it shows. So help that it never heard of doesn't cost that dive its badge. A
  tab that was following along is left with the last save, a stroke short of the open sea.

## What's proved

The proofs cover the rules, and don't rule out a panic. That the page calls each rule at the right
time with the right dive, saves the answer and shows it is only tested.

**Every move keeps the rules,** on any reef. These claims are in dive.stet.

- Each change inserts or removes exactly one letter, and leaves a listed word of two to six letters.
- No letter is duplicated or lost, and none moves until it's swallowed from within reach. A dropped
  one lands in empty water within reach if there is any, and otherwise behind the fish. None is ever
  in rock, on the oyster or in the open sea. Which empty cell it picks is only tested.
- The fish covers one cell for each letter. It's never in rock, in a shell without its letter, or
  loose in a current.
- A swim goes one cell, and then one row down if a current catches it. A change adds or removes one
  cell at an end of the fish, never lifts it, and only sinks it by shrinking in a current.
- The fish can swell to a listed word whenever the letter is in reach and there's room. It can swim,
  or shrink to a listed word, unless rock or a shut shell is in the way. But it can't climb a
  current that it doesn't fill, or be swept to a place that can't hold it.
- A refused move changes nothing, and every move is refused once the fish is out.
- The pearl is won by reaching the oyster with its letter, and in no other way.

**Stars are counted as described above, and a badge is given just for three stars with no help.**
Recording a dive never takes a star or a badge away, or gives one to another reef.

**Help can't be shed.** Moves and Undo never clear it, and a saved dive opens without it only if the
save says that it had none. After a Restart, a replay and an Undo, a helped dive is still helped,
and a finish is as helped or unhelped as it was, even with help in between. That a hint or Sonar
counts as help, that help is saved, and longer ways back to a finish are only tested.

**No saved dive can give you what play couldn't.** Only a dive's steps are saved, and opening a reef
plays them again. Whatever the browser holds, the dive that opens could have been played from the
reef's start, and so could each one that Undo goes back to. Keeping or opening a dive writes nothing
but dives. Saved stars and badges aren't checked like this, and can be edited by hand.

**Replaying a dive's steps gives back that dive,** and all that Undo could reach. That the right
steps are saved and found again is only tested, and so is where Undo stops.

**Turn back gives exactly what that many Undos would.** Everything that Sonar and the hints say is
only tested, including how many Undos an offer takes.

**Every reef has a route to the open sea.** That's checked each time that a reef is built, by
playing its route. It's proved that no reef gets past that check unless the route wins the pearl
and gets out, skips no row on the way, and takes exactly par.

**Growing a reef always comes to an end, and asks only for the original words.** The proof doesn't
say how soon it ends. That it gets just those words, and that the voyage's reefs can be built, are
only tested.

**No note plays while the sound is off, and scrolling never changes the dive.**

## What's only tested

Every other rule is only tested, and so is the walk through reef 1. This is how far the tests go.

- Every spelling that's a letter away from a listed word is compared with the two files.
- The voyage, three dates and six uncharted reefs are pinned to their addresses, and a digest pins
  the original words.
- A sample of seeds get reefs of their own. slow/every_reef.stet grows all 300,000 uncharted reefs
  and the daily ones from 2025 to 2124, and none needs a stand-in. The most plans that any takes is
  25, for abyssal-49827, which holds up the page for about a second.
- A separate search on the real grid agrees with par on the voyage and a sample of invented reefs.
  Added words do no better on the voyage, and nor does changing in gates on its first ten reefs.
  That search doesn't try every way to scatter dropped letters.
- From random places, the best way agrees with that search on the first seven reefs, and with par's
  solver on a sample of all reefs. Hints do at least as well as the search on the first eight, and
  lead out in par from the start of all twelve. On a sample of all reefs, following them ends just
  as Sonar foretold.
- Each gate's sign and advice, and the reason for a bump, are compared with what can swim through.
- Undo is compared with a plain stack of dives. Kept dives are tried with damaged saves, full
  storage and 10,000 changes.
- Random play among three pages that miss most of each other's saves is compared with one page's. A
  hidden page that hears of no saves stands in for the browser's Back cache.
- Page tests press the keys, tap and double tap, listen for each sound's notes, read back the
  figures and the messages, and check pixels for the fish, the gates and the camera.

A few things were only checked by hand. They're the real Back cache, a double tap on a page that's
kept busy, that the browser plays a tone for each note, and speed. A dive of 10,000 changes adds
about 0.2 s to opening a reef, and a move in it takes under 10 ms. Sonar's slowest search for an
offer took about 0.1 s, in slices, and it held up the page for at most 30 ms.

## The code

It's all in site/src.

| Part | Files |
|-|-|
| The rules | words, word_log, reef, dive, journey, help, level, logbook |
| Making and solving reefs | plan, layout, pilot, invent, voyage, destination |
| Finding the best way | position, lexicon, sounder, hints |
| Reading the player, and answering | intent, wording, keys, taps, lookout |
| The page's state | game, visit, travel, sonar |
| Keeping dives | bookmark, locker |
| The canvas | stage, scene, space, outline, picture, brush and paint_* |
| Around the canvas | app, panel, tray, finish, dialog, atlas, how_to_play, stars, sound |
| Helpers for tests | sketches, outings, explorer, player |

Every command goes through `game.obey`, which first catches up with other pages. The compiler
refuses one that would save a dive some other way.

The page uses Stet's look, icons, dialog, shortcuts and extra/gestures. It leaves out toasts, since
a message belongs in the one line under the reef where the player is already looking. It leaves out
extra/undo, whose history can't be counted, as a kept dive's has to be. It leaves out gestures.Taps,
since the limits of a double tap here are the game's own, and extra/zoomable, since the camera
follows the fish and the arrow keys are for swimming.

# The Pufferfish Adds a Letter

A word puzzle in a web page. You're a pufferfish that's exactly as wide as its word. Swell from PAN
to PLAN to PLANT, deflate by another route, and work your way up through the reef to the open sea.

It has a voyage of twelve reefs, a daily reef, and new ones at three depths whenever you like. The
address names the reef, so you can send it to a friend. It's written in Stet, whose pages are
experimental, and it has only been tried in Chromium.

    stet run --watch    # serves it at http://127.0.0.1:8080
    stet prove          # proves the claims
    stet test           # runs the tests, which need Chromium
    stet release        # writes the site to site/dist

    stet build slow/every_reef.stet && tmp/every_reef    # grows the reefs, in about an hour

## How to play

Tap the water to swim there, or use the arrow keys. Tap or type a letter to swallow or drop it, or
pick a word from the tray. Backspace undoes, `?` gives a hint and `/` shows the whole reef. Page Up
and Page Down look ahead and back, and so do Shift with the up and down arrows. The full stop
switches Sonar on and off, and Shift with Backspace takes its offer to turn back.

- A **gap** lets through any word that's no wider than it.
- A **current** sweeps you down unless you're wedged, filling it from wall to wall.
- A **shell** opens for a word that has its letter, if you also fit.
- The **oyster** gives its pearl to a word that has its letter and comes close.

There's a star for getting out, one for the pearl, and one for doing both within par. Par is the
number of changes in the reef's checked route, which never goes back to a lower cave, changes its
word in a gate or uses an added word. So par can sometimes be beaten: in a gate on shallow-2021, and
by an added word on about 3 in 100 daily and uncharted reefs, such as shallow-6000.

A few smaller rules:

- Words have two to six letters. The vocabulary has about 4,800, and leaves out any that can't be
  reached from PAN.
- Twenty words were added later, and are in added_words.txt. They count like any other on every
  reef, and typing, tapping, the tray, hints and Sonar all agree on which words are listed.
- An address always opens the same reef with the same par, since links, saved stars and kept dives
  go by it. So reefs are grown from just the original words, in vocabulary.txt. Changing that file,
  or how reefs are invented or carved, would break this.
- If 64 plans in a row come to nothing, a voyage reef with as many caves stands in for a daily or
  uncharted one.
- The fish reaches the ring of cells around it, so in a gate it reaches letters in two caves. That's
  meant, though it can beat par. Loose letters don't block the fish.
- A dropped letter falls into empty water beside the fish, or stays behind it if there's none. One
  that's left in a gate counts as being in the cave below.
- To swallow a letter that's tapped or typed, the fish first swims to where there's room.
- If a typed letter could be dropped, and also swallowed after a swim in this cave, the fish swims
  there and asks which word you mean.
- You can strand yourself, by being swept away from letters that you need. Undo goes back to just
  before the last change, sweep or restart, up to 1,000 times. Undo and help cost no stars.
- A swim that's under way, a hint and a remark all end with Undo, Restart or going to another reef.
- After a tap or click that closes a dialog or the finishing card, a second one within half a second
  and 30 pixels does nothing, however slowly the reef opens. Other taps, and all keys, work at once.
- Reef 12's card calls the voyage complete only if all twelve reefs have a star.
- A key that looks up or down moves the view by half the canvas's height, and repeats when held. As
  with dragging, the view stops at the surface and the floor, doesn't move while zoomed out, and
  returns to the fish at its next move. Looking around never changes the dive.
- With the sound on, a swell, a shrink, an explained bump, a sweep, the pearl and getting out each
  play their own sound.
- The browser keeps your stars, your badges, your unfinished dives and whether the sound is off.
- A small window has a button that opens the chart, which isn't help. With Sonar and its offer
  showing, the canvas keeps at least half the height of a window of 360 by 640, or 667 by 320.

### Hints and Sonar

- A way out changes words only in caves and never turns back, but it may begin by swimming down any
  number of caves with the word unchanged, fetching the pearl if it can. A fish in a gate counts as
  being in the cave above. The best way wins the most stars, counting the changes and the pearl that
  you have. Ties go to the fewest changes, and then the fewest caves back.
- Hints follow the best way, and say if they'll leave the pearl. They don't look for a way that
  ferries letters between caves, so one may say to undo when the fish isn't quite stranded. Nor
  do they count on a letter that's left in a gate, if outcrops leave a long word no room below it.
- Sonar shows the stars and the changes still to make, or "No way straight up". Following the hints
  from any reading gets you out with just those stars, in just those changes. It names no word or
  letter ahead, and a screen reader hears it when it changes.
- Each hint follows the best way from where the fish is by then, so a change along the way can make
  it worth turning back after all. Where the hints do better than the best way like that, Sonar and
  Turn back go by what the hints really win.
- Sonar is off whenever a reef opens, and after Restart. In the open sea it shows nothing and can't
  be switched, and if it was on, Undo brings it back.
- With fewer than three stars or no way, it offers to turn back to the latest point that Undo can
  reach that has more stars, if there is one. Turn back gives exactly what that many Undos would.
  Holding its keys takes it once, even if Shift is let go first.
- Sonar never holds up a swim, and its offer comes within a second, even with 1,000 steps to undo.
- Sonar and hints never change the fish, the letters, the changes or your stars.

### Unaided

- A dive is helped once you ask for a hint or switch Sonar on. Restart begins one that isn't, so it
  works on a helped dive even at its start. Undo never clears help, and undoing a Restart brings
  back any help from before it.
- Three stars from a dive that isn't helped earn that reef an "Unaided" badge. A helped dive never
  does, whatever tabs, Backs, Undos and reloads come between, apart from the limit under Kept dives.
  A badge is never lost, and nor is a star.
- The finishing card shows the badge if that dive earned it, as it does the stars. Reefs shows each
  reef's badge, and counts the voyage's.
- A card that Undo comes back to shows what it showed when the fish got out, whatever help came
  later, and one with "Unaided" has no "Helped" beside it. Undoing further, back into the reef, is
  still helped.
- Dives that were kept before there were badges count as helped, and stars from then earn none.

### Kept dives

- Each reef keeps its own dive, and opens as it was left: the fish, the loose letters, the pearl,
  the changes, the words, any help, and every step that Undo could take back, a Restart included. A
  hint's words, a remark and the rest of a swim aren't kept. There's no Redo.
- A dive that reaches the open sea isn't kept. If Undo takes the fish back in, it's kept again.
  "Swim it again" is a Restart, so it's kept, and can still be undone after a reload.
- The voyage's dives are never dropped. Of the daily and uncharted reefs, the 20 most recently
  played are kept. Undo, Restart and asking for help count as playing. Opening a reef and a refused
  move don't. A finished reef gives up its place among the 20.
- Reefs marks a reef "Under way" if its kept dive isn't at its start, and lists the daily and
  uncharted ones that are, latest played first. It goes by a checksum and doesn't replay them, since
  growing 32 reefs takes seconds. So a dive that's forged with a good checksum is marked until its
  reef is opened, which discards it. Help alone doesn't mark a reef.
- Play always goes on from the reef's kept dive, so no page erases newer play. When its reef has
  been played elsewhere, a page catches up with that dive, its help and its Undo, as a reload would.
  It does so by the time you look at it, in another tab or by Back, and before it takes any move,
  Undo, Restart or request for help. A page whose reef nobody else has played is left alone.
- Catching up ends any swim, hint and remark, and switches Sonar off. It plays no sound, saves
  nothing, and doesn't count as playing. A press that makes a page catch up acts on the newer dive.
  But a word from the tray is made only if it's still on offer, Turn back does nothing, and
  switching Sonar off leaves it off.
- There's one limit. Where no dive is kept, as after a finish elsewhere or a failed save, a page
  keeps the dive that it shows. So help that it never heard of doesn't cost that dive its badge. A
  tab that was following along is left with the last save, a stroke short of the open sea.
- A saved dive that's damaged, or that the rules couldn't have led to, is ignored. If the browser
  won't save, the game plays on without a word, and that reef's older save is dropped. A browser
  that crashes may lose its last minute of saves, and the dive is then as it was before those.
- An older copy of the game discards a kept dive that uses a word or a step that it doesn't know,
  such as ROAN or "~!".
- A kept dive comes back exactly as it was left, or not at all. Nothing saved can give you a word, a
  letter, a pearl or a count of changes that playing that reef couldn't.
- Keeping, dropping or failing to save a dive never changes your stars. A dive is only saved if it
  leaves room in the browser for some 500 more reefs' stars and badges.
- A long dive makes neither moving nor opening noticeably slower. Its list of words starts a new
  line after every hundred.

## What's proved

The proofs cover the rules, and not the page's use of them. That the page calls each rule at the
right time with the right dive, saves the answer and shows it is only tested. Nor do the proofs rule
out a panic.

**Every move keeps the rules,** on any reef. They're in `Dive.play`, in site/src/dive.stet.

- Each change inserts or removes exactly one letter, and leaves a listed word of two to six letters.
  That the listed words are just those in the two files is only tested.
- No letter is duplicated or lost. A swallowed one was lying within reach, which is at most a step
  each way from the fish. No letter moves until it's swallowed.
- A dropped letter lands in empty water within reach if there is any, and otherwise behind the
  fish. No letter is ever in rock, on the oyster or in the open sea. Which empty cell it picks is
  only tested.
- The fish covers one cell for each letter. It's never in rock, in a shell without its letter, or
  loose in a current.
- A swim goes one cell in its direction, and then one row down if a current catches it, so it never
  jumps a shelf.
- A change adds or removes one cell at an end of the fish. It never lifts the fish, and only sinks
  it by shrinking in a current.
- The fish can swell to a listed word whenever the letter is in reach and there's room.
- It can swim, or shrink to a listed word, unless rock or a shut shell is in the way. But it can't
  climb a current that it doesn't fill, or be swept to a place that can't hold it.
- A refused move changes nothing, and every move is refused once the fish is out.
- The pearl is won by reaching the oyster with its letter, and in no other way.

**Stars are given as described above.** Recording a dive never takes one away, or gives one to
another reef.

**No saved dive can give you what play couldn't.** Only a dive's steps are saved, and opening a reef
plays them again. Whatever the browser holds, the dive that opens could have been played from the
reef's start, and so could each one that Undo goes back to. Keeping or opening a dive writes nothing
but dives. Saved stars and badges aren't checked like this, and can be edited by hand.

**Replaying a dive's steps gives back that dive,** and all that Undo could reach. That the right
steps are saved and found again is only tested, and so is where Undo stops.

**A dive that's marked as helped earns no badge.** Moves and Undo never clear the mark, and undoing
a Restart brings it back, even after a replay. A saved dive opens without the mark only if it says
that it had no help. Recording a dive gives a badge just for three stars without the mark, and never
takes one away or gives one to another reef. That a hint or Sonar sets the mark, and that it's
saved and reaches other pages, are only tested.

**A finish comes back as helped or unhelped as it was,** after a Restart, any help, a replay and an
Undo. Longer ways back to it, and what the card then shows, are only tested.

**Turn back gives exactly what that many Undos would.** Everything that Sonar and the hints say is
only tested, including how many Undos an offer takes, and the word and stars that it promises.

**Every reef has a route to the open sea.** That's checked each time that a reef is built, by
playing its route. It's proved that no reef gets past that check unless the route wins the pearl
and gets out, skips no row on the way, and takes exactly par.

**Growing a reef always comes to an end,** though the proof doesn't say how soon. That each address
gets a reef of its own, and that the voyage's reefs can be built, are only tested.

**Growing a reef searches only the original words.** What's proved is that each search asks for that
list. That it gets just those words, and so grows the same reef as ever, is only tested.

**No note plays while the sound is off, and scrolling never changes the dive.**

## What's only tested

- The vocabulary. Every spelling that's a letter away from a listed word is compared with the files.
  Each added word is made by typing and by tapping, and is offered by the tray and by a hint.
- That an address opens the reef that it always has, for the voyage, three dates and six uncharted
  reefs. A digest pins the original words. When the twenty were added, some 11,000 reefs and their
  routes were compared by hand with the old game's, and none had changed.
- That seeds get reefs of their own. The tests draw a sample, and slow/every_reef.stet grows all
  300,000 uncharted reefs and the daily ones from 2025 to 2124. None needed a stand-in, and the
  most plans that any took was 25. That reef, abyssal-49827, holds up the page for about a second.
- That par is the least for a fish that changes in caves, never turns back and makes no added word.
  A separate search on the real grid agrees on the voyage and a sample of invented reefs. Added
  words do no better on the voyage, and nor does changing in gates on its first ten reefs. That
  search doesn't try every way to scatter dropped letters.
- The best way. From random places it agrees with that search on the first seven reefs, and with
  par's solver on a sample of all reefs, each tried from every cave that the fish can swim down to.
- Hints, on the voyage. They lead out in par from the start. After random wandering on the first
  eight reefs they do at least as well as that search, and say to undo only if it finds no way.
- Sonar's promise. On a sample of all reefs, following the hints on the real grid ends with just the
  pearl and the changes that were foretold, and a hint that leads out without the pearl says so.
- What Sonar shows and offers, up to 1,000 Undos back, and that neither it nor a hint changes the
  dive or the stars. Its speed was measured by hand, on long dives that were grown to be hard for
  it. The slowest search for an offer took about 0.1 s, in slices, and the longest that the page
  was held up was 30 ms, as Sonar was first switched on. No real screen reader has been tried.
- That the chart, the buttons and half a window of canvas fit on the two small screens.
- That each gate's sign and advice agree with what can really swim through, and so does the reason
  that's given for a bump, going up or down.
- What keys and taps mean, how far a key scrolls, travel between reefs, and saving stars and badges.
- That the second half of a double tap does nothing, after each dialog and the card, by mouse and
  by finger. That it holds on a page that's kept busy was only checked by hand.
- Which dives are kept, dropped, marked and listed, with several tabs, damaged saves and full
  storage. Undo is compared with a plain stack of dives.
- That pages on one reef catch up, silently and without saving. Random play among three pages that
  miss most of each other's saves is compared with one page's. A hidden page that hears of no saves
  stands in for the browser's Back cache, and the real one was tried by hand.
- That each event sends its own notes to the speaker. That the browser then starts a tone for each
  was only checked by hand.
- That a dive of 10,000 changes opens, plays on and shares its words with Undo. Its speed was
  measured by hand: 1,000 changes add under 0.05 s to opening a reef and 10,000 add about 0.2 s,
  and a move takes under 10 ms with either.
- What the page shows. Tests read back the figures, the chart and the messages, and check pixels for
  the widths of the fish and the gates, and that the camera keeps the fish in view.

## The code

It's all in site/src.

| Part | Files |
|-|-|
| The rules | words, word_log, reef, dive, journey, level, logbook |
| Making and solving reefs | plan, layout, pilot, invent, voyage, destination |
| Finding the best way | position, lexicon, sounder, hints |
| Reading the player, and answering | intent, wording, keys, taps, lookout |
| The page's state | game, travel, sonar |
| Keeping dives | bookmark, locker |
| The canvas | stage, scene, space, outline, picture, brush and paint_* |
| Around the canvas | app, panel, tray, finish, atlas, help, stars, sound |

The page uses Stet's look, icons, dialog, shortcuts and extra/gestures. It leaves out toasts, since
a message belongs in the one line under the reef where the player is already looking. It leaves out
extra/undo, whose history can't be counted, as a kept dive's has to be.
It leaves out gestures.Taps, since the limits of a double tap here are the game's own.
It leaves out extra/zoomable, since the camera follows the fish and the arrow keys are for swimming.

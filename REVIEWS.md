# Reviews

## 2027-01-09, at 631b3d4

Both bugs were seen in the built page, in Chromium 156. Each starts from empty storage.

### Bugs

**1. Back can bring up an older dive, and the next move then erases the newer one.** It takes just
one tab, in which the game has been loaded twice, as by a bookmark or a friend's link.

- Input: open `/?reef=1` and type L, for PLAN. In the same tab, load `/`, which opens reef 1 as
  PLAN. Climb, and type T, for PLANT. Press the browser's Back, then the right arrow, and reload.
- Right: reef 1 is PLANT with Changes 2, after Back and after the reload. README.md says that each
  reef "opens as it was left", and that a kept dive "comes back exactly as it was left, or not at
  all". The ticket that asked for kept dives names Back.
- Seen: Back shows PLAN with Changes 1, and no warning. After the arrow and the reload it's still
  PLAN, and Undo gives PAN, so the PLANT dive is gone. It also happens if the second load is
  `/?reef=2`, and you go to reef 1 by Reefs, play on, and press Back twice.
- It also gives a helped dive a badge. After the second load, ask for a hint, and the page shows
  "Helped". Press Back, and "Helped" is gone. Finish at par, by PLANT, the pearl, PANT and ANT. The
  card shows "Unaided", and the badge is saved. README.md says that a helped dive never earns one.

**2. The finishing card can leave out a badge that its dive earned.** This one is small, since the
badge stays saved.

- Input: finish reef 1 at par without help, and the card shows "Unaided". Press "Swim it again",
  Hint and Undo, which goes back to that finished dive.
- Right: its card still shows "Unaided". README.md says "The finishing card shows the badge if that
  dive earned it", and the hint came after that dive was over.
- Seen: the card has the same words and figures, and no badge.

### For the owner to decide

These look deliberate, but could hurt a player. Each was tried.

- **A forgotten tab can erase a long dive.** Open reef 1 in two tabs, play to PLANT in one, and
  close it. One arrow key in the other replaces the kept dive with PAN, with no warning or Undo.
- **A hint in a second tab costs no badge.** Type L on reef 1, open it in another tab and ask for a
  hint there, and finish in the first. That earns "Unaided".
- **An older game discards a dive that used an added word.** Make ROAN on reef 4, and then choose
  reef 4 in a tab that still runs the game from before the twenty words. The kept dive is deleted.
  So a rollback would lose such dives too. README.md doesn't say so.
- **With the browser's storage full, new stars and badges don't outlast a reload.** The page does
  say "Your changes couldn't be saved on this device."

### What else was tried

None of this found a bug.

- Sonar's promise, natively, from 50,000 random places on the voyage and 1,200 uncharted reefs, many
  after changes in gates, and from 3,400 more with a letter left in a gate. Hints were followed by
  typing, or from anywhere in the cave. Each of the 50,000 dives was also saved and read back.
- Turn back's offer in the browser, on ten dead ends with 1,000 steps to undo. The slowest took
  0.15 s.
- 4,500 random keys, taps and reloads on five reefs in the browser. No letter was gained or lost,
  the fish's word was always listed, and each reload brought back the same words and figures.
- 21 odd addresses, keys as French and German keyboards send them, keys while Help is open, storage
  that's denied, and windows from 320 by 568 to 1280 by 800.
- The gaps that the owner has accepted. Par 8 can be beaten by 6 on shallow-2021 and shallow-6000.
  On reef 6, SHOE, SHE, HE and HER can get a hint to undo where 14 more changes would lead out.

## 2027-01-09, at 77644a0

A second review, of the same code. It looked where the first didn't, mainly at touch, the browser's
own build and what taps and keys mean. It found one small bug, in the built page in Chromium 156.
The two bugs above weren't tried again, and nothing has been done to fix them.

### Bugs

**3. A double tap on a reef in Reefs also plays a move there, which can end its kept dive.** This
one is small, since Undo brings the dive back until you reload or leave the reef.

- Input: start from empty storage, on a touch screen of 360 by 640. On reef 1, make PLAN, climb,
  make PLANT, climb without the pearl, and make PANT and ANT. Go to reef 2 by Reefs. Open Reefs
  again, and tap "1. A Letter More" twice, with 0.1 to 0.25 s between the taps.
- Right: reef 1 opens with ANT in the top cave, as it does after one tap. README.md says that each
  reef "opens as it was left", and both taps were aimed at the button.
- Seen: the fish swims out to the open sea. The card comes up, one star is saved, and the kept dive
  is deleted, so a reload gives PAN. The dive also ends at 412 by 915. With a mouse at 1280 by 800
  this dive was left alone, but a double click on reef 3, 6 or 12, or on "Next reef", moved the fish
  and saved a dive that the player hadn't begun.

### For the owner to decide

These look deliberate, but could hurt a player. Each was tried in the browser.

- **Typing the letter that a hint asks for can drop it instead.** On deep-74, type R and pick DRIVE.
  The hint says "make DRIVER", and the cave has another R. Type R: the fish shrinks to DIVE, and
  Sonar goes from three stars to two, until Undo. With that R in reach, the page asks which word you
  mean. Following the hints natively, from the start, came to such a place on 120 of 3,000 uncharted
  reefs, and on none of the voyage's.
- **The voyage still refuses some everyday words.** On reef 8, make WAD and AD, and climb. Make LAD,
  LEAD, LEA, LEAP, LAP, LAMP and LAM, and type O. LOAM is refused. By a search of the word files,
  so are MAW, KALE, FLAK and LYE on reef 8, BRIE on 9, FLAN on 11 and PRAM on 12. The ticket said to
  add no others.
- **One bad entry in the saved stars hides them all.** With a reef's stars edited to 4, or the text
  cut short, the next finish starts a new logbook with just that reef. The old text is put aside
  under `logbook.unread`, which the game never reads. Play alone didn't lead to this.

### What else was tried

None of this found a bug.

- Every typed letter, every arrow, and a tap on every letter and on each open cell within five rows,
  natively, from 16,200 random places on the voyage and 1,500 uncharted reefs. None changed the
  wrong letter, left the reef or rode a current unasked, or gave a false reason for a refusal.
- 400 dives that were made natively and opened in the browser, on voyage, daily and uncharted reefs.
  The word, the changes, par, Sonar's reading, its offer and where Turn back led all agreed.
- 3,200 random keys, taps, two-finger touches, Backs, Forwards, resizes and trips through Reefs,
  mostly with no pause between them. Nothing panicked, and each reload brought back the same dive.
- Stars and badges that were saved while the page waited in the browser's Back cache, which outlast
  its next finish. Stars, a badge and a helped dive, across closing and opening the browser.
- Enter held on Turn back, Undo, Restart and a word in the tray. Keys while Reefs or the chart is
  open. A drag that's let go off the canvas. Turning the sound off in another tab.
- Today's reef in five locales and time zones, from UTC-11 to UTC+14, and the years 0000 and 9999.
- The canvas's half of the two small screens, with touch, on 168 dives with Sonar on. The least was
  327 of 640 pixels, and 203 of 320. Windows of 480 by 320 and 3440 by 1300 were looked at too.
- The word files. All 4,854 words have two to six capitals, none is there twice, and each can be
  reached from PAN.

Still untried: any browser but Chromium, a real phone or screen reader, and a letter that's left in
a gate with no room below it.

# Reviews

## 2027-01-09, at 631b3d4

Both bugs were seen in the built page, in Chromium 156. Each starts from empty storage.

### Bugs

**1. Back can bring up an older dive, and the next move then erases the newer one.** It takes just
one tab, in which the game has been loaded twice, as by a bookmark or a friend's link.

- Input: open `/?reef=1` and type L, for PLAN. In the same tab, load `/`, which opens reef 1 as
  PLAN. Climb, and type T, for PLANT. Press the browser's Back, then the right arrow, and reload.
- Right: reef 1 is PLANT with Changes 2, after Back and after the reload. README.md says that each
  reef "opens as it was left", and that a kept dive "comes back exactly as it was left, or not at
  all". The ticket that asked for kept dives names Back.
- Seen: Back shows PLAN with Changes 1, and no warning. After the arrow and the reload it's still
  PLAN, and Undo gives PAN, so the PLANT dive is gone. It also happens if the second load is
  `/?reef=2`, and you go to reef 1 by Reefs, play on, and press Back twice.
- It also gives a helped dive a badge. After the second load, ask for a hint, and the page shows
  "Helped". Press Back, and "Helped" is gone. Finish at par, by PLANT, the pearl, PANT and ANT. The
  card shows "Unaided", and the badge is saved. README.md says that a helped dive never earns one.

**2. The finishing card can leave out a badge that its dive earned.** This one is small, since the
badge stays saved.

- Input: finish reef 1 at par without help, and the card shows "Unaided". Press "Swim it again",
  Hint and Undo, which goes back to that finished dive.
- Right: its card still shows "Unaided". README.md says "The finishing card shows the badge if that
  dive earned it", and the hint came after that dive was over.
- Seen: the card has the same words and figures, and no badge.

### For the owner to decide

These look deliberate, but could hurt a player. Each was tried.

- **A forgotten tab can erase a long dive.** Open reef 1 in two tabs, play to PLANT in one, and
  close it. One arrow key in the other replaces the kept dive with PAN, with no warning or Undo.
- **A hint in a second tab costs no badge.** Type L on reef 1, open it in another tab and ask for a
  hint there, and finish in the first. That earns "Unaided".
- **An older game discards a dive that used an added word.** Make ROAN on reef 4, and then choose
  reef 4 in a tab that still runs the game from before the twenty words. The kept dive is deleted.
  So a rollback would lose such dives too. README.md doesn't say so.
- **With the browser's storage full, new stars and badges don't outlast a reload.** The page does
  say "Your changes couldn't be saved on this device."

### What else was tried

None of this found a bug.

- Sonar's promise, natively, from 50,000 random places on the voyage and 1,200 uncharted reefs, many
  after changes in gates, and from 3,400 more with a letter left in a gate. Hints were followed by
  typing, or from anywhere in the cave. Each of the 50,000 dives was also saved and read back.
- Turn back's offer in the browser, on ten dead ends with 1,000 steps to undo. The slowest took
  0.15 s.
- 4,500 random keys, taps and reloads on five reefs in the browser. No letter was gained or lost,
  the fish's word was always listed, and each reload brought back the same words and figures.
- 21 odd addresses, keys as French and German keyboards send them, keys while Help is open, storage
  that's denied, and windows from 320 by 568 to 1280 by 800.
- The gaps that the owner has accepted. Par 8 can be beaten by 6 on shallow-2021 and shallow-6000.
  On reef 6, SHOE, SHE, HE and HER can get a hint to undo where 14 more changes would lead out.

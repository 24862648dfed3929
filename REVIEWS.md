# Reviews

## 2027-01-08, at fe974a6

**Tried,** on the built page in Chromium: unpicking by mouse, keyboard and touch, double presses,
the only case, and a case that another tab has moved or unpicked; two windows at once, Back, a save
cut short, full storage and the question of which courtyard to keep; earlier builds, left open and
opened afresh; lines, partners and the saved picture with 700 cases; small screens and dark mode.
I also ran the rules alone for eleven hours of play, and for each of the 560 tastes. No larva stuck,
and with her favorites stocked, all 2,800 cases were at least 90% to her taste. No proved rule broke.

### Bugs

**1. A second window can undo an unpick, after the page has said that it's done.**
- Input: two windows side by side, with 500 cases. The first is running, and the second follows it.
  In the second, press "Unpick" and say yes. It goes wrong if the yes comes just before the first
  window's regular save. That was 5 of 54 tries at random moments, and 1 of 48 with 40 cases.
- Right: the case stays unpicked, and the first window pauses and follows. An unpick "is saved at
  once", and an earlier ticket settled that the first tab to save wins. At the least, the page
  shouldn't say that it was unpicked.
- Seen: the second window saved, and the first saved over that 60 to 150 ms later. The page said
  "Isolde 13’s case has been unpicked.", but her card was back, and her case was in the save.
  Nothing warned of it.

**2. After one visit to an earlier page, saving can stop at half the limit, for good.**
- Input: save 366 cases with this page. Load the page from before unpicking (fa1d772) at the same
  address, as after a rollback, and let it run for four seconds. Go back to this page, and play on.
- Right: saving goes on to about 700 cases, as README.md says. If something that's kept is in the
  way, the page says so and can erase it, as it does for an unreadable save.
- Seen: "Your changes couldn't be saved on this device." at 369 cases. A copy of the old save, of
  2.6 million characters, is stored under `courtyard.replaced`. The page never mentions it or offers
  to erase it, and it's still there after "Start over" and a reload.

### For the owner to decide

- **Unpicking a strand stops all scattering for nine minutes.** README.md says that the pieces go in
  past the 500 at which scattering stops, but not for how long. Running the rules on a well-stocked
  basin, 4 cases stopped it for over a minute, 13 for nine minutes and 30 for 23. Favorites can't be
  topped up meanwhile. After 30, three to six of the new cases came out under 70%, which is what the
  keeper was unpicking to be rid of.
- **A tab that's left open on an earlier page can't save,** once this page has saved. README.md's
  limit expects it to save and lose only the unpicked makers. It follows this page, but on "Resume"
  it plays on under "Your changes couldn't be saved on this device.", even after the newer tab is
  closed. Nothing tells the keeper to reload, and what she does there is never stored.
- **Unpicking can itself fill storage.** With 748 cases, the ninth unpick didn't fit. The page said
  both that the case was unpicked and that it couldn't save, and a reload brought the case back.
- **A sealed case can't be unpicked.** That's README.md's open question, and it still needs an answer.
- **Toasts can hide the question's buttons.** On a phone held sideways (700 by 330), three quick
  unpicks leave toasts over both "Cancel" and "Unpick it" for a few seconds.

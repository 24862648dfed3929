# Reviews

## 2027-01-08, at fe974a6

**Tried,** on the built page in Chromium: unpicking by mouse, keyboard and touch, double presses,
the only case, and a case that another tab has moved or unpicked; two windows at once, Back, a save
cut short, full storage and the question of which courtyard to keep; earlier builds, left open and
opened afresh; lines, partners and the saved picture with 700 cases; small screens and dark mode.
I also ran the rules alone for eleven hours of play, and for each of the 560 tastes. No larva stuck,
and with her favorites stocked, all 2,800 cases were at least 90% to her taste. No proved rule broke.

### Bugs

**1. A second window can undo an unpick, after the page has said that it's done.**
- Input: two windows side by side, with 500 cases. The first is running, and the second follows it.
  In the second, press "Unpick" and say yes. It goes wrong if the yes comes just before the first
  window's regular save. That was 5 of 54 tries at random moments, and 1 of 48 with 40 cases.
- Right: the case stays unpicked, and the first window pauses and follows. An unpick "is saved at
  once", and an earlier ticket settled that the first tab to save wins. At the least, the page
  shouldn't say that it was unpicked.
- Seen: the second window saved, and the first saved over that 60 to 150 ms later. The page said
  "Isolde 13’s case has been unpicked.", but her card was back, and her case was in the save.
  Nothing warned of it.

**2. After one visit to an earlier page, saving can stop at half the limit, for good.**
- Input: save 366 cases with this page. Load the page from before unpicking (fa1d772) at the same
  address, as after a rollback, and let it run for four seconds. Go back to this page, and play on.
- Right: saving goes on to about 700 cases, as README.md says. If something that's kept is in the
  way, the page says so and can erase it, as it does for an unreadable save.
- Seen: "Your changes couldn't be saved on this device." at 369 cases. A copy of the old save, of
  2.6 million characters, is stored under `courtyard.replaced`. The page never mentions it or offers
  to erase it, and it's still there after "Start over" and a reload.

### For the owner to decide

- **Unpicking a strand stops all scattering for nine minutes.** README.md says that the pieces go in
  past the 500 at which scattering stops, but not for how long. Running the rules on a well-stocked
  basin, 4 cases stopped it for over a minute, 13 for nine minutes and 30 for 23. Favorites can't be
  topped up meanwhile. After 30, three to six of the new cases came out under 70%, which is what the
  keeper was unpicking to be rid of.
- **A tab that's left open on an earlier page can't save,** once this page has saved. README.md's
  limit expects it to save and lose only the unpicked makers. It follows this page, but on "Resume"
  it plays on under "Your changes couldn't be saved on this device.", even after the newer tab is
  closed. Nothing tells the keeper to reload, and what she does there is never stored.
- **Unpicking can itself fill storage.** With 748 cases, the ninth unpick didn't fit. The page said
  both that the case was unpicked and that it couldn't save, and a reload brought the case back.
- **A sealed case can't be unpicked.** That's README.md's open question, and it still needs an answer.
- **Toasts can hide the question's buttons.** On a phone held sideways (700 by 330), three quick
  unpicks leave toasts over both "Cancel" and "Unpick it" for a few seconds.

## 2027-01-08, at 96951cb

**Tried,** on the built page in Chromium, where the review above didn't look: restringing by mouse,
keys and touch, and while cases arrive; choosing an egg as she flies; searching 424 partners; stray
taps on the questions; saves written by four earlier builds, odd saves and blocked storage; a name
that's in use twice; 650 cases on a slowed processor; high contrast and narrow screens. I also ran the
page for three hours of play on a fast clock, starved and stocked, at 10 and at 240 frames a second.
No piece was lost or overlapped, no larva stuck, and memory grew only slowly. No proved rule broke.

### Bugs

**1. Tapping the water twice can answer "Which courtyard do you want to keep?", and lose cases.**
- Input: a phone, 390 by 664. Three cases are strung while storage is full. Room is made, and another
  tab saves with none. In the first tab, press "Decide later". Then tap the middle of the water, and
  a third of a second later tap the water 85 pixels to the right, as anyone does to scatter.
- Right: the question is open, and the three cases are still there. Until there's an answer,
  scattering "only asks again", and unsaved cases are kept "until you give them up".
- Seen: the first tap brought up the question, and the second pressed "Take the other". The necklace
  went from 3 cases to 0 for good, before the question could be read. With three quick taps at random
  spots on the water, 7 of 20 tries lost the cases, and 3 more pressed "Keep this one". A mouse does
  it too, in a window 800 wide. A double tap on one spot is safe.

**2. When two larvae share a name, the page moves, crosses and traces the wrong one.**
- Input: on a first visit, let Ondine fly, and unpick her case. Load the page from before unpicking
  (fa1d772) at the same address, as after a rollback, until the next larva flies. There are now two
  Isoldes, Ondine's daughter and Saffi's. Go back to this page, and play on.
- Right: README.md's limit allows the repeated name, but each control should still act on the one
  that was picked, and a line should show her own foremothers.
- Seen, with no warning:
  - Picking the partner Isolde who likes amethyst on glass, in large pieces, offered the other's
    likings: glass on lapis, in small pieces.
  - With both strung, dragging the card of Ondine's daughter to the front moved the case of Saffi's
    daughter there, and that was saved.
  - Alba, who is Ondine's granddaughter, had the line Alba, Isolde, Saffi. It said that three of her
    likings had changed from her mother's, though she came from an egg.
  - "Unpick" did take the right case.

### For the owner to decide

- **The news of a met commission can be pushed out.** Only three toasts show. When five flew in one
  moment and the first earned a seal, the page said only that the last three had flown. The count and
  the seal were right.
- **In high contrast, the red dot and the growth bar show only on the chosen larva's name tag.** So
  nothing says that one of the other four is short of a favorite.
- **At 320 pixels wide, the right edge is cut off** the basin's wall, the dishes and the third
  commission. At 360 they fit.

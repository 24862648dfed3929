# The Caddis Jewelers

Five caddis larvae live in a tiled courtyard basin. You scatter shell, grit, beads and stones, and
the current sorts them into rings by weight. Each larva measures pieces against the gaps in her rim,
and builds a case to the taste that she inherited. When she flies off, it joins your necklace.

- **Scatter.** Pick a dish, then tap the water or hold to pour. "Scatter a handful" needs no pointer.
- **Watch.** Choose a larva to see her try pieces up close. A red dot means that one of her two
  favorites is running low. Without it she makes do, so what you scatter decides what she builds.
- **Keep.** "Look closer" lets you zoom in on the necklace, reorder it and save it as an SVG file.

It's written in Stet, whose pages are experimental, and it has only been tried in Chromium.

    stet run --watch                   # serves the page, and needs Node 22.15 or later
    stet prove --thorough
    stet test --thorough --scripts     # some tests need Chromium

## The rules that it keeps

| Rule | Proved | Only tested |
|-|-|-|
| A larva picks only from pieces within reach. | The piece that she adds was in the basin, and passed her test of reach at that moment. | That this test measures a circle round her mouth, and that each case is built by its own larva. |
| She rejects any piece that would overlap her case. | No spot on any case, worn or strung, lies under two pieces. A piece counts as its whole rectangle. | That the drawing of the tube keeps neighbors apart. |
| Every piece is in the basin, in a case or on the necklace. | Each piece's number is in exactly one of those places, and there are no others. That holds for a save that's read back, too. | That a good save is accepted, and that the totals on the page are right. |
| Trimming removes the oldest end first. | An older piece is never further from the tail than a newer one. Trimming takes just those that stick out behind, which are the oldest, and leaves the rest as they were. | Measuring the case, when she trims, and to what length. |
| She adds the best fit. | Of the pieces that she tried and can still reach, none scores better in any gap that she considered, either way round. If one fits, she adds one. | Finding the gaps, choosing up to three pieces to try, and the score itself. |
| The current sorts by weight. | A heavier piece's ring is nearer the middle. | That pieces settle on their rings, and stay in the basin. |
| There are five larvae, with inherited tastes. | There are always five. A taste that's passed on changes in at most one of its four likings. | That each hatchling gets her own mother's taste. |

The controls, the drawings and saving are only tested, by page tests.

## What the brief left open

- Scattering stops at 500 loose pieces. Trimmed pieces always fall back in, even beyond that.
- A daughter hatches as her mother leaves. Nobody starves: with nothing to use, a larva waits.
- A first visit finds the five at different ages, so the first case comes within a minute or so.
- The necklace has 13 cases to a strand, and as many strands as it needs. Its chain and caps are
  decoration, and aren't pieces.
- Time passes only while the page is in sight. It's saved in the browser every few seconds, where
  there's room for several hundred cases. If two tabs are open, one pauses and follows the other.
- "Start over", under About, replaces the whole courtyard.

## The code

It's all in site/src.

- **The rules** have no vars or views. Start with case.stet, then fitting.stet and hoard.stet.
  courtyard.stet is what the larvae do from moment to moment.
- **The state** is in session.stet, hand.stet and strands.stet.
- **art/** has the SVG drawings, and **views/** has the panels and controls.

It uses Stet's look, icons, tabs, dialog, toasts, sortable and zoomable. It leaves out tooltips,
since the controls have words or familiar icons, and shortcuts, since the few commands are all
ordinary buttons. The basin isn't zoomable, because dragging there pours.

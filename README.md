# The Caddis Jewelers

Five caddis larvae live in a tiled courtyard basin. You scatter shell, grit, beads and stones, and
the current sorts them into rings by weight. Each larva measures pieces against the gaps in her rim,
and builds a case to the taste that she inherited. When she flies off, it joins your necklace.

- **Scatter.** Pick a dish, then tap the water or hold to pour. "Scatter a handful" needs no pointer.
- **Watch.** Choose a larva to see her try pieces up close. A red dot means that one of her two
  favorites is running low. Without it she makes do, so what you scatter decides what she builds.
- **Breed.** "Choose her daughter" shows her eggs, and lets you cross her, to fill the commissions.
- **Keep.** "Look closer" lets you zoom in on the necklace, reorder it and save it as an SVG file.
- **Unpick.** "Unpick", on a case's card there, takes it apart and puts its pieces back in the basin.

It's written in Stet, whose pages are experimental, and it has only been tried in Chromium.

    stet run --watch                   # serves the page, and needs Node 22.15 or later
    stet prove --thorough
    stet test --thorough --scripts     # some tests need Chromium

## Limits

- Saving stops at about 700 cases, with a notice. That's some ten hours of tending, or under three
  if hurried. Cases of small pieces take more room, and those of large ones less.
- A browser that's killed may lose its last minute of saves.
- A change is only safe from another window's save while a window that has it is open. Close it in
  the same instant, and the change may be lost with no warning. If it's frozen in that instant, it
  restores the change when it wakes, and any cases that the other strung by just running are lost.
- An earlier page's save doesn't say which changes it has. It's always followed, and a window in
  which you've made a change says that it may have been lost.
- Each visit in which you change something adds about 20 characters to the save, for good.
- A case moves only along its own strand.
- The keyboard doesn't aim. A pointer drops five pieces at a chosen spot, and the buttons drop twenty
  at random ones. They end up on the same ring either way.
- A save whose newest pieces have been cut out by hand may pass as sound.
- A tab that's left open on an earlier page follows this one, but once this one has saved, it can't
  save until it's reloaded. It says only that it couldn't save, and what you do there isn't kept.
  A tab that's left open on this page through a rollback may need reloading too.
- An earlier page that's loaded afresh, as after a rollback, reads a newer save and drops what it
  doesn't know. One from before breeding loses the eggs, commissions, choices, partners and seals.
  Any from before unpicking loses the makers of unpicked cases, so lines stop short of them, and it
  may give a daughter a name that's in use. The cases stay unpicked, and no piece is lost.
- A save gives only the name and generation of a larva's mother. If two who have flown share both,
  her line stops with her and says why. If one of those two has been dropped from the save, the line
  goes on through the other, who may not be her mother.
- Unpicking doesn't make room in a save, since a loose piece takes more than a strung one. Near the
  limit an unpick may not fit. The page says that it couldn't save, and a reload brings the case back.
- Unpicking many cases at once crowds the basin until the larvae use the pieces. Ten hardly slow the
  page. Thirty bring it down to about 50 frames a second, or 20 while the water is stirred, and two
  hundred to under 10. In a well-stocked basin, thirteen stop scattering for about nine minutes.
- Only three passing toasts show at once, so later ones can push out the news of a met commission.
  On a phone that's held sideways, they can cover a question's buttons for a few seconds.
- In high contrast, the red dot and the growth bar show only on the chosen larva's name tag.
- At 320 pixels wide, the right edge of the courtyard is cut off. At 360 it fits.
- Staggered neighbors on a case may be drawn lapping by a hair.

## Breeding and commissions

- **Eggs.** A larva hatches with four, which never change. The first has her taste. The others each
  differ from it in one of its four likings (ground, accent, pattern, size), and no two are alike.
- **Choosing.** You may choose an egg or a cross, and change or clear that until she flies. Her
  daughter has exactly the taste last chosen, or else that of a random egg. A choice is saved at once.
- **Crossing.** The partner is another living larva, or the maker of any strung case. Each liking
  comes from one of the two, and at least one from the partner. Ground and accent have to differ.
- **Commissions.** Three are always open. A new one is exactly two likings from some living larva's
  taste, and is no living larva's and no other commission's. It's met when a case is strung whose
  maker has that taste, if it's at least 90% to her taste. That case alone is sealed, for good.
- **Her line** goes back from any larva or case to the first of that line.
- Breeding and commissions never move a piece, or change a living larva's taste.
- A save from before there were eggs opens whole, and gains eggs and commissions.

## Unpicking

- A sealed case can't be unpicked, and its card says so. Each commission met has its sealed case,
  which stays on the necklace for good.
- "Unpick", on a case's card, asks first, with the maker's name and the number of pieces. Only a yes
  to that question unpicks that case, wherever it has moved to meanwhile. If it has gone, the page
  says so, and nothing more is unpicked. There's no undo.
- If the loose pieces as the question opens, with the case's, come to 500 or more, the question gives
  that total, and says that scattering stops at 500.
- The later cases each move up a place, across strands too. If the strand on show is gone, the last
  one is shown. After the necklace's only case, the showcase closes.
- All of its pieces drop into the water, even if the basin is full, and are then like any others.
- Its maker is no longer a partner, though a cross with her that's already chosen stands. She stays
  in her descendants' lines, with "Case unpicked", and no later larva is given her name.
- It alters no other strung case, no living larva, no worn case and no commission.
- It's saved at once, and counts as changing the courtyard, as restringing does.

## Two windows

A browser has no lock on storage, so a window can save before it has heard of another's save. Each
save therefore records which of your changes it has. A change is scattering, stirring, restringing,
unpicking, choosing, crossing, starting over or "Keep this one". Pausing and resuming aren't.

- A change outlasts a save by a window that was only running. It's saved again, and that window
  pauses and follows. Whatever its larvae did meanwhile is dropped.
- If each window has a change that the other lacks, the later save wins. The other window follows,
  and says that your last change there was lost, until you dismiss that. So does a window that has
  no room to save its change again, or whose change is undone by another's "Keep this one".
- Cases that a window failed to save come first: it asks which courtyard to keep.
- Undoing a change yourself, in a window that already shows it, isn't reported.

## The rules that it keeps

Each moment is proved to be one drift of the current, and then one turn for each larva. The table
says what's proved of those turns, and of what you can do. Three things are only tested throughout:

- That a larva gets on with her work. The proofs limit what she may do, but would let her sit idle.
- That a control does what you asked, to the larva or case that you meant, whatever her name. On
  purpose, none changes the courtyard while the tab is waiting to hear which one to keep.
- That the page shows the courtyard as it is.

| Rule | Proved | Only tested |
|-|-|-|
| A larva picks only from pieces within reach. | The piece that she adds was in the basin, and within her own reach at that moment. So is any that she tosses to the current, or that the close-up is given to show her trying. At any distance that the basin allows, her reach is a circle round her mouth, give or take rounding. | Where she walks, and where the current takes a piece. |
| She rejects any piece that would overlap her case. | No spot on any case, worn or strung, lies under two pieces. A piece counts as its whole rectangle. | That the drawing of the tube keeps level neighbors apart. Staggered ones can lap by a hair, since it's drawn tapered. |
| Every piece is in the basin, in a case or on the necklace. | Each piece is in exactly one of those places, and keeps its material and size. Only scattering adds pieces: as many as were asked for and have room, of that material. | That the totals on the page are right. |
| Trimming removes the oldest end first. | An older piece is never further from the tail than a newer one. She takes off just those that stick out behind her body, which are the oldest, and just those land in the basin. The rest stay as they were, and her rim is never set back. | How long her body is, when she decides to trim, and where the pieces land. |
| She adds the best fit. | Of the pieces that she tried and can still reach, none scores better by her own taste in any gap that was found in her rim, either way round. If one fits when she has finished measuring, she adds one. | Finding the gaps, choosing up to three pieces to try, where in a gap a piece is held, and the score itself. |
| She walks further for the size that she likes, but color matters more. | How she rates pieces that fit one gap. The right color beats the wrong one whatever their sizes, by more than a walk across the basin. Of two in the right color, the one nearer her size is worth a longer walk. | That she walks where those ratings say, and makes do rather than wait. How she weighs one gap against another. That with 100 of each favorite, large-piece cases average pieces at least 40% bigger in area (about 75% in lapis and gold), and at least 90% to her taste. That the walking costs a well-stocked basin at most a quarter of its cases (about a sixth). |
| Each larva builds her own case. | A worn case changes only in its own larva's turn. Scattering, stirring, restringing and unpicking touch no larva and no worn case. | Setting up the half-built cases of a first visit. |
| Empty cases become your necklace. | When she has finished pupating, her case goes on the end, whole and under her name. Restringing moves one case to the place that's given, and keeps the others in order. No strung case is altered, and none is lost unless you unpick it. | When she starts to pupate, and which places a drag means. |
| A case is unpicked only after a yes. | The question that got the yes had that case's maker's name and its number of pieces. A case that's sealed, or no longer on the necklace, is refused, and nothing changes. | That a yes is then carried out. The warning about scattering, and its total. That the question is about the card that was pressed, and that another tab's case with the same name and number isn't taken for it. |
| Unpicking alters nothing else. | Only that case goes, and the others stay as they were, in order. The basin gains just its pieces, all afloat, and the rest lie as they did. No larva, worn case, choice or commission changes, and nor does the count of those met. Its maker is remembered. | Where the pieces land, which strand is then shown, and what the page says. |
| The current sorts by weight. | A heavier piece's ring is nearer the middle, and a settled piece doesn't drift. | That pieces settle on their rings, and stay in the basin. |
| There are five larvae, with inherited tastes. | There are always five. Each is replaced only by her own daughter, who has exactly the taste last chosen for her, or with no choice that of one of the four eggs. Unless she's from a cross, it differs from her mother's in at most one liking. She hatches with no choice made. | That tastes do change over the generations, and that the four eggs are about equally likely. |
| Each larva has four eggs. | The first has her taste, each of the others differs in exactly one liking, and no two are alike. They never change. Her choice changes only when you make one for her. | That any such change can turn up. |
| A cross mixes two tastes. | It's accepted just when the partner is another larva or a strung case's maker, a liking is taken from her, and ground and accent differ. Each liking is then the one that was picked. A refusal changes nothing. | The reason that's given, and finding a partner on the page. |
| Breeding moves no piece. | Choosing and crossing change no piece, larva, commission or other larva's choice. Judging a case and replacing a commission move no piece, and no living larva's taste ever changes. | |
| Three commissions are open. | There are always three, no two alike. One closes only by being met. A new one is exactly two likings from some living larva's taste, and is no living larva's. | That drawing a new one, or a clutch of eggs, comes to an end. It tries at random until one will do. |
| Each commission met has one sealed case. | A case is sealed as it's strung, just if an open commission has its maker's taste and nine in ten of its pieces are to that taste. A commission closes just when exactly one case is sealed for it, even if several fly at once. No seal is added or removed later. | Which material a taste wants at each spot, and what the page says of a case that fell short. The count on the page is the number of seals. |
| Her line goes back to its first. | It starts with her. Each of the rest made a strung or an unpicked case, and has the name and the generation of the mother of the one before. No different maker has both. It stops only when there's no such maker, or more than one. | That this page gives no two larvae the same name, what's shown of each, and the reason that's given for stopping. |

Those proofs are about the courtyard in one tab, and don't cover replacing it whole. That happens in
two ways:

- **Starting over** is proved to happen only after a yes to "Start over?". The page also makes a new
  courtyard as it opens, if there's no save that it can read. That it never does so later is checked
  on every call.
- **Reading a save,** its own or another tab's. It's proved that a save's pieces are accepted,
  unchanged, just when there are five worn cases and each piece is in one place. That can't tell if
  the newest ones have been cut out. A sound save from before breeding is proved to be accepted with
  its pieces and larvae unchanged. A save's seals, chosen crosses and unpicked makers are taken on
  trust. Writing and reading the text are only tested.

**It isn't proved that what you do stays saved.** The page is proved to look for another tab's save
before it stores anything, but it can miss one that was made a moment before. It's proved that one
record of changes counts as ahead of another just when both go back to the same save, and it has all
of the other's changes and more. "Erase the old save" is proved to happen only after a yes to that
question. The rest of saving is only tested. That includes recording each change, saving it again or
saying that it's lost, keeping unsaved cases until you give them up, the second's wait before you
can, and erasing the copy of an earlier save. The tests try two or three windows whose saves cross,
one that missed the other's saves, storage that's full, and in Chromium 500 cases and the browser's
real limit.

Four things are checked as the page runs: that a new or saved courtyard has five larvae, that a
saved case's pieces are in order and apart, that saved eggs and commissions are well formed, and
that restringing is given places on the necklace. The proofs say nothing about a step that stops
with an error.

## What the brief left open

- Scattering stops at 500 loose pieces. Trimmed and unpicked pieces always fall in, even beyond that.
- Each finger drops a pinch as it lands, but there's only one pour. It falls under the latest finger
  that's on the water, until the last one lifts.
- A daughter hatches as her mother leaves. Nobody starves: with nothing to use, a larva waits.
- If she flies while her eggs are on show, the page says so, and offers her daughter's. A choice
  that comes too late isn't made for the daughter.
- A liking counts as the partner's if it's picked from her, even where the two agree.
- If several could meet a commission in the same moment, the first in the row of name tags does.
  The one that replaces it is never the same. Cases that were strung before it opened don't count.
- A commission shows the latest case that fell short of it, until it's met.
- A first visit finds the five at different ages, so the first case comes within a minute or so.
- The necklace has 13 cases to a strand, and as many strands as it needs. Its chain and caps are
  decoration, and aren't pieces.
- Time passes only while the page is in sight. It's saved in the browser every few seconds. What you
  do is saved at once, and a pour as it starts and ends. If two tabs are open, one pauses and follows
  the other, and drops the moments that it hadn't saved.
- A tab that has cases which it failed to save doesn't follow. It pauses and asks which courtyard to
  keep, with each side's current number of cases. Until there's an answer it saves nothing, and
  resuming, scattering, stirring, restringing, unpicking, choosing or starting over only asks again.
  If there's no room for "Keep this one", the question says so and stays open. Either answer leaves
  the tab paused.
- Each time that question appears, its two answers are disabled until it has been in sight for a
  whole second with no finger or mouse button down. "Decide later" and Escape work at once.
- Chromium's 5 MiB has room for about 700 ordinary cases, going by their size. 500 large ones are
  tested. If a save doesn't fit, the page says so, goes on, and keeps the last save that did. It
  tries again while it's in sight, and as you leave. Only starting over makes much room.
- "Start over", under About, replaces the whole courtyard.
- A page that drops part of a save, as an earlier one does, leaves a copy under "courtyard.replaced".
  It's erased without asking when a save doesn't fit, and when you start over.
- If the save can't be read, the page warns and starts a new basin. The latest such text is kept
  until you erase it, even if you start over. The warning and About both offer to download or erase
  it, and say so if a save that failed would have fitted without it. Erasing saves the courtyard at
  once, unless the tab is still waiting to hear which courtyard to keep.

## The code

It's all in site/src.

- **The rules** have no vars or views. Start with case.stet, then fitting.stet and hoard.stet.
  courtyard.stet is what the larvae do from moment to moment, and turns.stet is what they may do.
  Breeding is in clutch.stet, crossing.stet, commissions.stet and ancestry.stet. history.stet
  says which of your changes a save has.
- **The state** is in session.stet, old_save.stet, hand.stet, presses.stet and strands.stet.
- **art/** has the SVG drawings, and **views/** has the panels and controls.

It uses Stet's look, icons, tabs, dialog, toasts, sortable, zoomable and data_table. It leaves out
tooltips, since the controls have words or familiar icons, and shortcuts, since the few commands are
all ordinary buttons. Partners are in a table and not a combobox, since its filters tell a gold
ground from a gold accent. The basin isn't zoomable, because dragging there pours. The warning about
an old save isn't a toast, because it needs two buttons. The notice of a failed save is the page's
own, because Stet's floats over the buttons, and outlasts taking another tab's courtyard.

# The Caddis Jewelers

This is a web page on which you keep five caddis larvae in a tiled courtyard basin. You scatter
shell, grit, beads and stones, and each larva builds a case from them, to the taste that she
inherited. When she flies off, her case joins your necklace. You can then breed the larvae to fill
commissions, which are requests for a case in one exact taste.

It's written in Stet, whose pages are experimental, and it has only been tried in Chromium.

## Your first case

You need Stet, and Node 22.15 or later. Run this at the top of the project:

    stet run --watch

1. Open http://127.0.0.1:8080. The five larvae are of different ages, and Ondine is the eldest. The
   page says "She likes bands of gold on lapis, in small pieces."
2. Pick the "Gold" dish and press "Scatter a handful". Then do the same with "Lapis".
3. Press "Hurry ×4". In about twenty seconds or less, the page says "Ondine has flown and left you
   her case. Her daughter Isolde has hatched." Unhurried, it takes a minute or so.
4. Press "Look closer" to see her case on the necklace.

## What is proved, and what is only tested

These two commands check the program. Some of the tests need Chromium.

    stet prove --thorough
    stet test --thorough --scripts

Each section below has the rules and limits of one subject. **A rule is proved only where the
section says so, and the rest are at most tested.** The proofs of play are about the courtyard in
one tab. They don't cover replacing it whole, by starting over or by reading a save, and they say
nothing about a step that stops with an error. Three things are only tested throughout:

- A larva gets on with her work. The proofs limit what she may do, but would let her sit idle.
- A control does what you asked, to the larva or case that you meant, whatever her name.
- The page shows the courtyard as it is, and its totals are right.

## The basin

Pick a dish, and then tap the water or hold to pour. Each finger drops a pinch of five pieces as it
lands, but there's only one pour. It falls under the latest finger that's on the water, until the
last one lifts. The keyboard doesn't aim, so the buttons drop twenty pieces at random spots. Either
way, the current sorts them into the same rings by weight. Time passes only while the page is in
sight.

These rules are proved:

- Each piece is in exactly one place: the basin, a case or the necklace. It keeps its material and
  its size.
- Only scattering adds pieces. It adds as many as were asked for, of that material, but stops at 500
  loose pieces. Trimmed and unpicked pieces always fall in, even beyond that.
- A heavier piece's ring is nearer the middle, and a settled piece doesn't drift.
- Each moment is one drift of the current, and then one turn for each larva.

Tests alone cover where the current takes a piece, and that pieces settle on their rings and stay in
the basin.

## Building a case

Choose a larva to see her try pieces up close. Her taste is four likings: a ground material, an
accent material, a pattern and a size. A red dot means that one of her two materials is running low.
Without it she makes do, so what you scatter decides what she builds. Nobody starves, and a larva
with nothing to use waits.

These rules are proved:

- **She picks only from pieces within reach.** The piece that she adds was in the basin, and within
  her own reach at that moment. So is any that she tosses to the current, or that the close-up is
  given to show her trying. At any distance that the basin allows, her reach is a circle round her
  mouth, give or take rounding.
- **She rejects any piece that would overlap her case.** No spot on any case, worn or strung, lies
  under two pieces. A piece counts as its whole rectangle.
- **She adds the best fit.** Of the pieces that she tried and can still reach, none scores better by
  her taste in any gap that was found in her rim, either way round. If one fits when she has
  finished measuring, she adds one.
- **Color matters more to her than size.** Of two pieces that fit one gap, she rates the right color
  above the wrong one whatever their sizes, by more than a walk across the basin. Of two in the
  right color, the one nearer her size is worth a longer walk.
- **Trimming removes the oldest end first.** An older piece is never further from the tail than a
  newer one. She takes off just those that stick out behind her body, and just those land in the
  basin. The rest stay as they were, and her rim is never set back.
- **She builds her own case.** A worn case changes only in its own larva's turn. Scattering,
  stirring, restringing and unpicking touch no larva and no worn case.

Tests alone cover where she walks, how she finds and weighs the gaps, which three pieces at most she
tries, where in a gap she holds one, and the score itself. They alone cover how long her body is,
when she trims, where the offcuts land and when she pupates. These are only tested too:

- With 100 of each of her materials, a taste for large pieces makes them at least 40% bigger in area
  on average (about 75% in lapis and gold), and the cases average at least 90% to her taste.
- Walking for a size costs a well-stocked basin at most a quarter of its cases (about a sixth).
- A first visit's cases are half built.
- The drawing of a case keeps level neighbors apart. It's tapered, so staggered ones may lap by a
  hair.

## The necklace

The necklace has 13 cases to a strand, and as many strands as it needs. Its chain and caps are
decoration, and aren't pieces. "Look closer" opens the showcase, where you can zoom in and save a
strand as an SVG file. Dragging a case's card there restrings it, but only along its own strand.

These rules are proved:

- When a larva has finished pupating, her case goes on the end, whole and under her name.
- Restringing moves one case to the place that's given, and keeps the others in order.
- No strung case is altered, and none is lost unless you unpick it.

Which places a drag means is only tested. That they're on the necklace is checked on every call.

## Breeding

A daughter hatches as her mother leaves. "Choose her daughter" shows a larva's eggs, and lets you
cross her with a partner instead. You may change or clear your choice until she flies. If she flies
while her eggs are on show, the page says so, and offers her daughter's. A choice that comes too
late isn't made for the daughter.

These rules are proved:

- There are always five larvae, and each is replaced only by her own daughter. No living larva's
  taste ever changes.
- A larva hatches with four eggs, which never change. The first has her taste. Each of the others
  differs from it in exactly one liking, and no two are alike.
- She hatches with no choice made, and it changes only when you make one for her. Her daughter has
  exactly the taste last chosen, or with no choice that of one of the eggs.
- A cross is accepted just when the partner is another living larva or a strung case's maker, at
  least one liking is taken from the partner, and ground and accent differ. A liking counts as taken
  even where the two agree. Each liking is then the one that was picked. A refusal changes nothing.
- Choosing and crossing change no piece, larva, commission or other larva's choice.

Tests alone show that the four eggs are about equally likely, that any change of one liking can turn
up, and that tastes do change over the generations. They also cover finding a partner on the page,
and the reason that's given for a refusal. Eggs are drawn at random until four will do, and it's
only tested that this comes to an end.

## Commissions

A commission asks for one taste. Until it's met, it shows the latest case that fell short of it. If
several could meet it in the same moment, the first in the row of name tags does.

These rules are proved:

- Three commissions are always open, and no two are alike. One closes only by being met.
- A case is sealed as it's strung, just if an open commission has its maker's taste and at least 90%
  of its pieces are to that taste. No seal is added or removed later, so cases that were strung
  before a commission opened don't count.
- A commission closes just when exactly one case is sealed for it, even if several fly at once.
- A new commission is exactly two likings from some living larva's taste. It's no living larva's
  taste, and never the same as the one that it replaces.
- Judging a case and replacing a commission move no piece.

Tests alone cover which material a taste wants at each spot, what the page says of a case that fell
short, and that the count on the page is the number of seals. They alone show that drawing a new
commission at random comes to an end.

## Lines

"Her line" goes back from any larva or case to the first of that line. A save gives only the name
and the generation of a larva's mother, so a line stops, and says why, if two who have flown share
both.

It's proved that a line starts with her, and that each of the rest made a strung or an unpicked
case. Each has the name and the generation of the mother of the one before, and no different maker
has both. The line stops only when there's no such maker or more than one, and it counts them
correctly.

Tests alone cover what's shown of each, the words that say why a line stops, and that this page
gives no two larvae the same name.

## Unpicking

"Unpick", on a case's card, takes the case apart and puts its pieces back in the basin, where
they're like any others. There's no undo.

These rules are proved:

- A case is unpicked only after a yes to a question that had its maker's name and its number of
  pieces.
- A case that's sealed, or no longer on the necklace, is refused, and nothing changes. So each
  commission that was met keeps its sealed case for good.
- Only that case goes, and the later ones each move up a place, across strands too. The basin gains
  just its pieces, all afloat, and the rest lie as they did.
- No choice or commission changes, so a cross with its maker that's already chosen stands. She's no
  longer a partner, but she's remembered.

These are only tested:

- A yes unpicks the case whose card was pressed, wherever it has moved to meanwhile. If it has gone,
  the page says so, and another tab's case with the same name and number isn't taken for it.
- If the loose pieces as the question opens, with the case's, come to 500 or more, the question
  gives that total, and says that scattering stops at 500.
- A sealed case's card says that it can't be unpicked.
- The pieces land in the water. If the strand on show is gone, the last one is shown, and after the
  necklace's only case the showcase closes.
- The maker stays in her descendants' lines, with "Case unpicked", and no later larva has her name.

Unpicking many cases at once crowds the basin until the larvae use the pieces. Ten hardly slow the
page. Thirty bring it down to about 50 frames a second, or 20 while the water is stirred, and two
hundred to under 10. In a well-stocked basin, thirteen stop scattering for about nine minutes.

## Saving

The courtyard is saved in the browser every few seconds. A *change* is scattering, stirring,
restringing, unpicking, choosing, crossing, starting over or answering "Keep this one", but not
pausing or resuming. A change is saved at once, and a pour as it starts and ends. A browser that's
killed may still lose its last minute of saves. **It isn't proved that what you do stays saved.**
Saving is only tested, apart from what this section calls proved.

### Starting over

"Start over", under About, replaces the whole courtyard. It's proved to happen only after a yes to
"Start over?". The page also makes a new courtyard as it opens, if there's no save that it can read.
That it never does so later is checked on every call, and so is that a new courtyard has five
larvae.

### When storage is full

Chromium's 5 MiB has room for about 700 ordinary cases, and the tests try 500 large ones against its
real limit. 700 is some ten hours of tending, or under three if hurried. Cases of small pieces take
more room, and those of large ones less. Each visit in which you change something also adds about 20
characters, for good.

If a save doesn't fit, the page says so, goes on, and keeps the last save that did. It tries again
while it's in sight, and as you leave. Only starting over makes much room. Unpicking makes none,
since a loose piece takes more than a strung one. So near the limit an unpick may not fit, and a
reload then brings the case back.

### Reading a save

It's proved that a save's pieces are accepted, unchanged, just when there are five worn cases and
each piece is in one place. A save whose newest pieces were cut out by hand may still pass. Each
reading also checks that there are five larvae, that each case's pieces are in order and apart, and
that the eggs and commissions are well formed. Seals, chosen crosses and unpicked makers are taken
on trust. Writing and reading the text itself are only tested.

If the save can't be read, the page warns and starts a new basin. The latest such text is kept until
you erase it, even if you start over. The warning and About both offer to download or erase it, and
say so if a save that failed would have fitted without it. Erasing is proved to happen only after a
yes to "Erase the old save?", and the courtyard is then saved at once.

### Several tabs

A tab here means any tab or window that has the page open. Only one tends the basin. Any other
pauses and follows it, and drops the moments that it hadn't saved.

The page is proved to look for another tab's save before it stores anything. But a browser has no
lock on storage, so it can miss one that was made a moment before. Each save therefore records which
of your changes it has. It's proved that one record counts as ahead of another just when both go
back to the same save, and it has all of the other's changes and more. The tests try two or three
tabs whose saves cross, and one that missed the other's saves.

- A change outlasts a save by a tab that was only running. It's saved again, and that tab follows.
  Whatever its larvae did meanwhile is dropped.
- If each tab has a change that the other lacks, the later save wins. The other tab follows, and
  says that your last change there was lost, until you dismiss that. So does a tab that has no room
  to save its change again, or whose change is undone by another's "Keep this one".
- Undoing a change yourself, in a tab that already shows it, isn't reported.
- A change is only safe from another tab's save while a tab that has it is open. If that tab closes
  in the same instant, the change may be lost with no warning. If it's frozen in that instant, it
  restores the change when it wakes, and any cases that the other strung by just running are lost.

### Which courtyard to keep

Cases that a tab failed to save come before the rules above. Such a tab doesn't follow. It pauses
and asks which courtyard to keep, with each side's current number of cases. Until there's an answer
it saves nothing, even if you erase an old save, and resuming or trying a change only asks again. If
there's no room for "Keep this one", the question says so and stays open. Either answer leaves the
tab paused.

Each time that the question appears, its two answers are disabled until it has been in sight for a
whole second with no finger or mouse button down. "Decide later" and Escape work at once. A finger
that was scrolling before the question appeared isn't noticed until it moves again.

### Earlier versions of the page

A save from before there was breeding opens whole, and gains eggs and commissions. It's proved that
a sound one is accepted with its pieces and larvae unchanged. Going back to an earlier page, as in a
rollback, has these limits:

- An earlier page that's loaded afresh reads a newer save, and drops what it doesn't know. One from
  before breeding loses the eggs, commissions, choices, partners and seals.
- Any from before unpicking loses the makers of unpicked cases, so lines stop short of them, and it
  may give a daughter a name that's in use. The cases stay unpicked, and no piece is lost. If one of
  two possible mothers was dropped, a line goes on through the other, who may be the wrong one.
- A page that drops part of a save keeps the whole text under "courtyard.replaced". This page erases
  that without asking when a save doesn't fit, and when you start over.
- An earlier page's save doesn't say which changes it has. So it's followed, unless there are
  unsaved cases to ask about, and a tab in which you've made a change says that it may have been
  lost.
- A tab that's left open on an earlier page follows this one, but once this one has saved, it can't
  save until it's reloaded. It says only that it couldn't save, and what you do there isn't kept. A
  tab that's left open on this page through a rollback may need reloading too.

## Limits of the display

- Only three passing toasts show at once, so later ones can push out the news of a met commission.
  On a phone that's held sideways, they can cover a question's buttons for a few seconds.
- In high contrast, the red dot and the growth bar show only on the chosen larva's name tag.
- At 320 pixels wide, the right edge of the courtyard is cut off. At 360 it fits.

## The code

It's all in site/src. The rules have no vars or views, and the state is what the views read. The
table leaves off each file's ".stet".

| Part | Where it is |
|-|-|
| The rules of building | Start with case, then fitting and hoard. They rest on piece, point, current, rim, taste, larva, foraging and census. |
| The rules of time | courtyard is what the larvae do from moment to moment, and turns is what they may do. founders makes a first visit. |
| The rules of breeding | These are clutch, crossing, commissions and names. ancestry traces a line, and whereabouts finds those in it. |
| What's saved | snapshot joins a courtyard to its history, which says which of your changes it has. |
| The state of play | session has the courtyard and your actions. clock drives it, and flights gives the news. hand, presses and strands follow your input. |
| The state of saving | saving decides when to save, and save_slot and old_save use the storage. other_tabs deals with another's save, and dispute asks which to keep. |
| The page | app has the page and the claims about its questions. views/ has the panels, and art/ has the drawings. They draw on words, trials, row_keys and picture. |

| Tests | Where they are |
|-|-|
| One module or view | They're beside it, as case.tests is beside case.stet. app.tests follows the example above. |
| Rules that span modules | These are breeding.tests, sizes.tests and unpicking.tests. views/unpick.tests unpicks on the page. |
| Saves from other versions | These are earlier.tests, replaced.tests and namesakes.tests. |
| Several tabs | They're in tabs/: following, races between saves, disputes, the wait for their answers, and dialogs that are open meanwhile. |
| What the tests share | It's in helpers/. samples and courtyards make values, and keeper lets time pass. visits, saves and disputes work the page and its storage. |

The page uses Stet's look, icons, tabs, dialog, toasts, sortable, zoomable and data_table. It leaves
out tooltips, since the controls have words or familiar icons, and shortcuts, since the few commands
are all ordinary buttons. Partners are in a table and not a combobox, since its filters tell a gold
ground from a gold accent. The basin isn't zoomable, because dragging there pours. The warning about
an old save isn't a toast, because it needs two buttons. The notice of a failed save is the page's
own, because Stet's floats over the buttons, and outlasts taking another tab's courtyard.

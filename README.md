# Knots of Fairy Lights

This page ties a loop of fairy lights in knots, and hangs them on a holiday card. You set three waves
that move a point in width, height and depth, and its closed path becomes the string. The page tells
you when the knot has changed.

It knows that from the knot's *determinant*, a whole number that's worked out from where the string
passes over and under itself. Bending the string never changes that number, so two knots with
different determinants are different knots. Equal determinants show nothing, since different knots can
share one. Even a plain loop shares its 1 with some true knots.

## Run it

    stet run --watch    # serves the page at http://127.0.0.1:8080
    stet prove          # proves the claims
    stet test --scripts # runs the tests, which need Chromium and Python
    stet release        # writes the site to site/dist

It's written in Stet, whose pages are experimental, and it has been tried only in Chromium.

To make a first card, open the page in a browser that hasn't used it before.

1. The dials start at a knot whose determinant is 65. Press "Hang it on the card".
2. Click the middle of the Depth dial, and press Page Up twice. The dial reads 105°, the determinant is
   25, and the page says "The knot has changed!" Press "Hang it on the card" again.
3. Further down, type "Ann" as the signature, and press "Wreath".
4. Press "Save as a picture". You get knots-of-fairy-lights.png, a card of 1,500 by 2,100 pixels with
   both knots on a wreath.

There's more to try. Front, Side and Top lay the knot flat, with different crossings and the same
determinant. The page can collect knots from random settings, and you can drag them into order or
click one to put it back on the dials. An album has a place for each determinant, with a search and
hints to help you fill it. You can also send your card as a link, and keep the knots from a friend's.

## What's proved and what's only tested

**The calculations are proved,** for every input on which they finish. The crossing list is whole, and
the determinant comes from it exactly. Knots are called different only when their determinants differ.
A card never has two knots with one determinant, or one whose measured gap is too small. Undo gives
back every knot that it names, and adding to an album never changes a filled place.

**All that involves the browser is only tested.** That's what the page shows, what each button does,
saving, other tabs, touch and the pictures. The tests read back the page's text, some of its pixels,
and the words that it paints. Measuring a gap is only tested too, and so is the step from the cosine
waves and knot theory to the whole numbers that the proofs are about.

**One theorem is taken as given,** which is that bending a string never changes its determinant.

## The rules

A rule here is only tested unless it's said to be proved or checked.

### The determinant

Frequencies run from 2 to 9, since a wave of frequency 1 never ties a knot, and phases are whole
degrees. As a dial turns, the string passes through itself at each mark, and only there can the knot
change. A string that touches itself has no determinant. One that nearly does still has its own shown.

- **It's proved that the crossing list is whole.** It has every pair of instants at which the point has
  the same width and height, each just once, and nothing else. The top strand is strictly in front, no
  three strands cross at one spot, and there's no list just when the string touches itself.
- That proof counts instants in whole ticks, 907,200 to a lap, and uses a whole-number stand-in for the
  cosine. That the stand-in gives the cosine, and that nothing crosses or touches between two ticks, is
  tested against floating point and slow searches.
- **It's proved that the answer is exact.** Each crossing is joined to the right arcs of string and gives
  one equation. The answer is the size of those equations' determinant, by Laplace's definition, in whole
  numbers alone. An overflow is checked for at run time, so it would be an error and never a wrong answer.
- That the equations are those of knot theory, and that solving them ends without overflowing, is tested
  on all 15,416 diagrams that the dials can reach. Each has to obey two theorems and agree with the
  knot's other two sides, and some are compared with known knots.

### Telling knots apart

- **It's proved that knots are called different just when their determinants differ.** Each determinant
  comes from its own setting's whole crossing list. Any other comparison is "undecided", and none can
  say "the same". That's also why knots have no names.
- It's proved that every change of determinant on the dials is announced, and that no other move is
  announced as a change. The news lasts through the drag or held key that made it, and the next move to
  a knot after that replaces it. A string that touches itself is passed over. Telling where a drag or a
  key press begins is only tested.
- It's proved that a knot from "Surprise me" has no determinant that's on the card, nor that of the last
  knot on the dials, nor 1. That one is ever found is only tested.

### Gaps

A knot is *clear* if its string stays at least 20 mm from itself, in an ornament that's a meter wide.
Points that are less than half a swing of the fastest wave apart count as neighbors, and not as a gap.
Every rule goes by the gap that the page measures, in floating point. On random settings that's never
above what another search finds, and is less than 1.5 mm below it.

### The card

- **It's proved that a card has at most 15 knots, all clear, and no two with one determinant.** Any clear
  knot with a new determinant is accepted while there's room, and each refusal gives a true reason.
- **It's proved that a saved or linked card is held to the same rules.** Its settings are hung in order,
  and one is left off only if it isn't a clear knot, an earlier one has its determinant, or the card is
  full. So a card's own settings give back all of it, in order.
- It's proved that a link reads back as the settings, words and style that it was written from. Reading
  it from the address is only tested. A link with a setting out of range can't be opened, and says so.
- **A saved picture shows just the present knots, words and style.** After any edits, it has the same
  pixels as a newly opened card's. Tall accents are drawn whole, over the picture if they reach it.

### Undo

Each take-down offers its own Undo for ten seconds, and the offers may pile up. A *later* knot is one
that's on the card now and whose setting wasn't there just before that take-down. It may have been hung
in another tab.

- **It's proved that Undo brings back every knot that it names,** with its own setting, and that no other
  appears. Only a later knot gives way, and only if it has a returning knot's determinant or the card
  ends up full. The card still keeps its rules, and working this out never panics.
- When room is short, the later knot nearest the end goes first. Returning knots go to their old
  positions, first to last, or to the end if the card is too short, and the others keep their order. One
  that was hung again with the same setting just moves. This is tested against a plain model.
- If knots gave way, the page says so, as in "Took down 3 knots to make room.", with an Undo that follows
  the same rules. Otherwise it says nothing.
- After several take-downs, the order is sure to come back only if the newest is undone first.

### The album

The album has a place for each of the 43 determinants that a clear knot can have. A knot fills its place
when it's hung, kept from the dials or a friend's card, or found by a search. A search tries 200 random
settings, and counts just what it added.

- **It's proved that a filled place holds a clear knot with exactly that determinant,** and that any clear
  knot fills its place if it has an empty one. Saved settings are judged afresh, and of two for one
  place the first stays. An album's own settings open as that very album.
- **Nothing that you do empties a place,** within the limits on saving below. It's proved that adding
  knots never changes a filled place, and that replacing a knot changes just its own. The compiler
  checks that only the code behind "Keep this one instead" and its Undo replaces one. That Undo puts the
  old setting back whatever is there.
- Hang puts the album's knot at the card's end. Swap puts it in the position of the card's knot with that
  determinant, which is taken down with the usual Undo. It's proved that a swap changes no other
  position, even on a full card.
- **The album can be completed.** The tests measure every setting whose determinant has no place, and the
  widest gap is 259,233's 19 mm. They take settings that differ only in where the lap starts as one,
  unless the gap is 18 mm or more. They also follow all 43 hints to a clear knot, on the page too.
- A place always has the same hint, which gives the depth dial the focus. Its line stays until the place
  is filled, or anything but the depth's phase changes. A place is "Rare" if under one in 1,000 random
  settings would fill it.

### A friend's card

A link holds its whole card. The knots are listed in order, and strings that were left off the card
aren't listed, counted or kept. The card's picture doesn't change with the list's marks.

- **It's proved that a knot counts as yours just when the album has that very setting,** and as new just
  when the album lacks its determinant. Those are marked "You have this knot" and "New to you". Any other
  is "Same number as yours", with a line on what that means, and is neither counted nor kept.
- It's proved that keeping a card's knots adds each new one that has a place, with the sender's setting,
  and that the album grows by just that many. Each then counts as yours, also once the album's settings
  are opened again. That a reload finds those settings is only tested.
- **A friend's card changes your album only by "Keep the new ones", and never changes your own card.** The
  compiler checks that the code behind that button saves only by the function that saves the album.
- Collect and Search go on until they end, even behind a friend's card, so they can still change your
  card and album while it's on show.

### Saving

Your card, your album, and the words and style are saved in the browser, as "knots", "album" and
"design". Opening the page or a link saves nothing. The card's knots are saved in the album when one is
hung or kept, and before any is taken down, which also takes in a card that's older than the album.

**Each change goes to the newest saved value,** even in a tab that has missed another's save. A button
then does no more than its label said. "Keep it in the album" never replaces, and Hang never takes down.
Swap just hangs its knot if the old one has gone and there's room. If all the new knots' places have been
filled, "Keep the new ones" says "Added 0 knots to your album.", and saves only an album that was refused.

**A refused save never makes a tab erase another's work, or stop saving.** The page says that it couldn't
save until all is saved. The next change saves all that was refused, except that "Keep the new ones" saves
just the album. A card, or words and style, that another tab has saved meanwhile wins, and is shown as
soon as this tab hears of it. This tab's unsaved knots then stay only in the album. If the other tab has
saved the album, the two are joined. It's proved that this leaves each saved place as it was, gives each
empty one its unsaved knot, and fills no other. The rest is tested against a plain model, with refusals
and other saves at random.

**A saved knot is never lost because another can't be read.** A setting that's out of range or in the
wrong shape is left off alone. It's proved that reading a list an entry at a time keeps each setting that
can be read, and counts the others. Splitting the text into entries, their order, and reading a list that
has no fault are only tested. Text that's cut short, or has no list called "settings", opens as an empty
list. The notice lasts until that list is next saved, which also sets the old text aside.

| What can't be read | The page says | The old text goes to |
|-|-|-|
| A setting on the card | "1 saved knot couldn't be read." | "knots.replaced" |
| The whole card | "Your saved knots couldn't be read." | "knots.unread" |
| A setting in the album | "1 album knot couldn't be read." | "album.replaced" |
| The whole album | "Your album couldn't be read." | "album.unread" |

Words and style that can't be read are reset without a notice. A friend's card shows none of these
notices, though keeping from it saves the album, and so ends the album's.

Saving has these limits.

- Of two saves a few milliseconds apart, one may be lost.
- A refused save is tried again only with a later change. Until that works, a reload loses what wasn't
  saved, and a take-down with the storage full may lose its knot from the album too.
- After a refused "Keep the new ones", the page says that in place of "Added…", but still marks the knots
  as yours.
- Saves that a tab doesn't hear of, and that leave the very text that was there before, look like no save
  at all.

### Turning and pictures

- **Scrolling never changes which diagram you're reading.** A finger turns the ornament once it has gone
  16 pixels sideways, and further that way than up or down, or else when it's lifted. A touch that the
  browser takes over leaves the view and the turn as they were. This is tested by itself, and with
  swipes in Chromium's emulation of a phone. A mouse turns the ornament at once, with any button.
- **Every picture comes back by itself after the browser's graphics restart.** Until then, "Save as a
  picture" gives no file, and says "This browser wouldn't save the picture." Each save checks that the
  paper, which is painted first, is there.
- A diagram leaves out a crossing's number where there's no room for it, and has no numbers above 60
  crossings. The table of crossings always has them all.
- A bauble may garble a crossing whose strands are close, but its number is still right.

## The code

It's in site/src, where each file's tests and style sheet are beside it.

| Job | Files |
|-|-|
| Knots and determinants | waves, crossings (with its proof in proofs/), diagram, matrix (with its proof in laplace), clearance, knot |
| The other rules | watch (the news), collection (the card's knots), undo, places, album, hunt (random settings), link, saved (the saved format), finger |
| Shapes to draw | space, sides, strand, scene, flat, design, layout |
| Painting | paint/, whose words go through the port `Lettering` so that tests can read them, and graphics (restarts) |
| What's saved | belongings (the card, album and design, and how each is changed), saving (refused saves) |
| What the buttons do | hanging (the card), filling (the album), workshop (the dials) |
| The large picture | stage (its view), turning (its state), steering (the pointer and keys), animation |
| The other views | app, dials, readout, working, shelf, collector, card, designer, download, sharing, checklist, gallery, keeper, searcher, thumbnail |
| The tests' helpers | tabs, labels, samples, lettering, png |

To follow a hang, read `hang` in hanging.stet, and then `change` in belongings.stet. In the code's names,
a knot is *hung* on the card and *kept* in the album.

atlas.tests tries every diagram, and test/graphics_restart.py really crashes Chromium's graphics process.
Two checks take minutes, so run them by hand. Run slow/count_diagrams.stet after a change to the crossing
list, and slow/count_places.stet, which checks the rare places, after a change to the gap or to how random
settings are drawn.

The page uses Stet's look, icons, toasts, extra/sortable, extra/data_table and extra/gestures. It leaves
extra/zoomable, since a drag turns the ornament and doesn't pan it; widgets/tabs, since the four views are
one canvas; and extra/undo, since going back to a whole earlier card would drop the knots hung since. The
album and a friend's list aren't data tables, since each is a grid of pictures in a fixed order. The dials
are drawn by hand, because a phase wraps round and no slider does.

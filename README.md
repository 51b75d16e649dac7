# Knots of Fairy Lights

Three waves move a point in width, height and depth, and its closed path becomes a string of lights.
The page finds the string's crossings, computes the knot's determinant, and tells you when the knot
has changed. Then it hangs provably different knots on a holiday card.

    stet run --watch    # serves it at http://127.0.0.1:8080
    stet test --scripts # the page's tests need Chromium, and the script needs Python
    stet prove
    stet release        # writes the site to site/dist

It's written in Stet, whose pages are experimental. It has been tried only in Chromium.

## How to use it

- **Turn the dials.** Drag a ring, or use the arrow keys, to set a wave's phase. At each mark the
  string passes through itself, and only there can the knot change. The buttons set the frequency.
- **Look at it.** Drag the lights to turn them. Front, Side and Top show the knot as three flat
  diagrams, which have different crossings and the same determinant.
- **Collect.** Hang the knot that's on the dials, or let the page try random settings. Drag the
  collected knots into order, or click one to put it back on the dials. Taking knots down offers
  Undo for ten seconds.
- **Fill the album.** It has a place for each of the 43 determinants that a *clear* knot can have,
  which is one with a gap of at least 20 mm. Whatever hangs on the card fills its place for good.
  You can also keep the knot that's on the dials, search 200 random settings, or follow a place's
  hint with the depth dial. From the album, hang a knot, or swap it for the card's.
- **Send it.** Choose the card's words and style, and save it as a picture or copy a link. Your
  knots, album and card are kept in your browser, and a link holds its whole card.
- **Open a friend's card.** Its knots are listed in order, marked "You have this knot" or "New to you",
  and "Keep the new ones" puts those in your album. One that only shares a determinant with yours
  gets a third mark, since the page can't tell whether you have it.

## The rules

The proofs say that the page's calculations are right if they finish. All the rules below share these
limits.

- **What the page shows, and what each button does, is only tested.** The tests read back its text,
  some of its pixels, and the words and numbers that it paints, and compare the saved picture with the
  card on the page.
- **Saving is only tested.** Each change has to go to the newest saved card or album, even in a
  tab that has missed another's save. Of two saves a few milliseconds apart, one may be lost.
- **A save that the browser refuses can lose knots.** The page says so until all is saved, and tries
  again only with a later change. Until that works, a reload loses what wasn't saved, and a take-down
  with the storage full may lose its knot from the album too.
- **A gap is the one that the page measures,** which may be up to 1.5 mm less than the true one.

**The determinant is computed exactly from the crossing list.**
- *Proved:* the crossing list is whole. It has every pair of instants at which the point has the same
  width and height, each just once, and nothing else. The strand that's called the top is strictly in
  front, and no three strands cross at one spot. There's no list just when the string touches itself.
- *Where that stops:* instants are whole ticks, of which a lap has 907,200, and positions come from a
  whole-number stand-in for the cosine. That the stand-in gives the cosine, and that nothing crosses
  or touches between two ticks, is only tested, against floating point and slow searches.
- *Proved:* the answer is the size of the determinant, by Laplace's definition, of the equations
  that the list gives, and each crossing is joined to the right arcs. It uses whole numbers alone.
- *Only tested:* that the equations are those of knot theory, and that the elimination ends without
  overflowing. The tests try all 15,416 diagrams that the dials can reach, and each has to obey two
  theorems and agree with the knot's other two sides. Some are compared with known knots too.
- *Checked at run time:* an overflow would be an error, and never a wrong answer.
- That bending a string never changes its determinant is a theorem, which is taken as given.

**Two knots are called different only when their determinants differ, and equal values never count
as proof of sameness.**
- *Proved:* each knot's determinant comes from its own setting's whole crossing list. A comparison
  says "different" just when the determinants differ, and otherwise "undecided". It has no way to say
  "the same".
- *Proved:* as the dials move, every change of determinant is announced, and a move between equal
  ones is never announced as a change. An announcement lasts through the drag or held key that made it,
  and the next move to a knot after that replaces it. A string that touches itself is passed over.
  Telling where a drag or a key press begins is only tested.
- *Proved:* no two knots on a card have the same determinant. A knot from "Surprise me" has none of
  theirs, nor that of the last knot on the dials, nor 1. That one is ever found is only tested.

**Settings where the string nearly touches itself are left out of the collection.**
- *Proved:* every collected knot has a measured gap of at least 20 mm. Any knot that has such a gap
  and a new determinant is accepted, while there's room. The checks on a knot or a random setting
  give a true reason for each refusal.
- *Only tested:* the measuring itself, which uses floating point. On random settings, it's never
  above what another search finds, and is less than 1.5 mm below.

**A saved or linked card is held to the same rules, and loses nothing that keeps them.**
- *Proved:* when settings are opened, their knots are hung in order. One is left off only if it
  touches or nearly does, an earlier knot has its determinant, or the card is full. So a collection's
  own settings give back all of it, in its order. A link reads back as the settings, words and style
  that it was written from.
- *Only tested:* reading the link from the browser's address, and the edits that hanging, taking down
  and reordering make to the saved card.

**A saved knot that keeps the rules is never lost because another can't be read.** Each saved setting
that's out of range or in the wrong shape is left off alone, and the page says "1 saved knot couldn't
be read." If the text isn't a list of settings at all, the card opens bare, and the page says "Your
saved knots couldn't be read." Opening the page saves nothing. The next change to the card ends either
notice. A link with a setting out of range can't be opened at all, and says so.
- *Proved:* when a list is read an entry at a time, each setting that can be read is kept, and the
  count is that of the others.
- *Only tested:* splitting the text into entries, their order, reading a list that has no fault, and
  the notices.

**Undo brings back every knot that it names. It takes down only later knots, no more than it has to,
and offers them back.** A *later* knot is one that's on the card now, and whose setting wasn't on it
just before that take-down. It may have been hung in another tab.
- *Proved:* on any card, each knot comes back with its own setting, and no other appears. A knot
  gives way only if it's later, and either has a returning knot's determinant or the card ends up
  full. The card then has at most 15 knots, no two with one determinant, and none that nearly
  touches itself. Working this out never panics.
- *Only tested,* against a plain model: when room is short, the later knot nearest the end goes
  first. The returning knots go to their old positions, first to last, or to the end if the card is
  too short, and the others keep their order. One that was hung again with the same setting just moves.
- *Only tested:* that the page remembers the right card for each Undo, and what it says. If knots
  gave way, that's "Took down 3 knots to make room.", with an Undo that follows these same rules. If
  none did, there's no message.

**The album can be completed: every clear knot has a place, and every hint leads to a clear knot for
its place.**
- *Only tested,* since gaps use floating point. The tests measure every setting whose determinant has
  no place, and the widest gap is 259,233's 19 mm. They take settings that differ only in where the lap
  starts as one, unless the gap is 18 mm or more. They also follow all 43 hints, on the page too.
- *Only tested:* that a hint's line comes and goes when it should. A place is "Rare" if under one in
  1,000 random settings would fill it, which slow/count_places.stet checks by counting them all.

**A filled place holds a clear knot with exactly that determinant.**
- *Proved:* that's so in every album, and any clear knot fills its place if it has one that's empty.
  When settings are opened, each is judged afresh, and of two for one place the first stays.
- *Only tested:* that each place shows its own knot. Unreadable settings are left off as the card's
  are, with "1 album knot couldn't be read." or "Your album couldn't be read." until the album is next
  saved. Opening the page saves nothing.

**Nothing that you do empties a place. Only "Keep this one instead" and its Undo change a filled one.**
- *Proved:* adding knots to an album never empties or changes a filled place, and replacing a knot
  changes just its own place. An album's own settings open as that very album.
- *Checked by the compiler:* only the code behind "Keep this one instead" and its Undo replaces a knot.
  That no other button runs that code is only tested.
- *Where that stops:* no proof covers saving the album, so a reload after a refused save, or two saves
  at one instant, can still empty a place, as the limits above say.
- *Only tested:* the card's knots are saved in the album when one is hung, and before any is taken down.
  Undo puts the old setting back whatever is there, and a search counts just what it added.

**A refused save never makes a tab erase what another has saved, or stop saving once there's room.**
The next change saves all that was refused, except that "Keep the new ones" saves just the album. If
another tab has saved the album since, every filled place keeps the saved setting, and this tab's
unsaved knots go in the places that are still empty. If another tab has saved the card since, that card
wins, and this tab's unsaved knots stay only in the album. Saved words and style win in the same way.
- *Proved:* joining the two albums leaves every saved place as it was, gives each empty one its unsaved
  knot, and fills no other.
- *Only tested,* also against a plain model, with refusals and another tab's saves at random: noticing
  the other tab's save, which card and words win, what's then saved, and the notice.
- *Where that stops:* saves that this tab doesn't hear of, and that leave the very text that was there
  before, look like no save at all.

**Hang puts the album's knot at the card's end, and Swap puts it in the position of the card's knot
with that determinant.** For the old knot, a swap is a take-down, with the usual Undo.
- *Proved:* a swap changes that one position and no other, even on a full card.
- *Only tested:* which of the two a place offers, and the messages.

**A friend's knot is "You have this knot" only if the album has that very setting, and "New to you"
only if the album lacks its determinant.** If its place holds another setting, either mark would say
more than equal determinants can show. So it's marked "Same number as yours", with a line on what that
means, and it's neither counted as one that you have nor kept. Strings that were left off the card
aren't listed, counted or kept.
- *Proved:* a knot counts as one that you have just when the album has its setting, and as new just
  when no album knot has its determinant.
- *Only tested:* the words for each mark, the count, the list's order and its pictures, and that the
  card's picture doesn't change with the marks.

**A knot that you've just kept from a card is marked "You have this knot", also after a reload.**
- *Proved:* keeping a card's knots adds each new one that has a place, with the sender's setting, and
  the album grows by just that many. Each then counts as one that you have, also once the album's
  settings are opened again. That a reload finds those settings is only tested.
- *Where that stops:* if the browser refuses the save, the page says that in place of "Added…", but
  still marks the knots as yours. They're saved only with a later change.

**A friend's card changes your album only when you press "Keep the new ones", and never changes your
own card.**
- *Checked by the compiler:* the code that keeps the new knots saves only by the function that saves
  the album.
- *Only tested:* that the button does nothing more than that, and that opening a link saves nothing.

**Scrolling the page never changes which diagram you're reading.** A finger turns the ornament once it
has gone 16 pixels sideways, and further that way than up or down, or else when it's lifted. A touch
that the browser takes over, as it does to scroll, leaves the view and the turn as they were.
- *Only tested,* with swipes in many directions, in Chromium's emulation of a phone.

**A saved picture shows just the card's present knots, words and style, whatever happened before.**
Tall accents are drawn whole, over the picture if they reach it.
- *Only tested:* after random edits, it's the same, pixel for pixel, as a newly opened card's.

**Every picture comes back by itself after the browser's graphics restart.** While they're away, "Save
as a picture" gives no file, and says "This browser wouldn't save the picture."
- *Checked at run time:* a picture is saved only if its paper, which is painted first, is there.
- *Only tested,* by test/graphics_restart.py, which crashes Chromium's graphics process under your card
  and a friend's, and compares every canvas and the saved pictures with what was there before.

## Decisions

- Gaps are measured in space, as if the ornament were a meter wide, so 20 mm is 2% of its width.
  Points that are less than half a swing of the fastest wave apart count as neighbors.
- Frequencies run from 2 to 9, since a wave of frequency 1 never ties a knot. Phases are whole degrees.
- A card holds 15 knots. They have no names, because a determinant can't tell which knot one is.
- After several take-downs, the order is sure to come back only if the newest is undone first. A drag
  mends it otherwise.
- Saved text that's cut short, or has no list called "settings", counts as no list at all. At the next
  change it's kept aside in the browser, as "knots.unread". A list that had unreadable settings is
  kept as "knots.replaced".
- The album is saved as "album", in the card's format, and unreadable text is kept aside in the same way.
  Knots from a card that's older than the album are saved in it at the next hang, keep or take-down.
  That counts as a change to the album, so it ends the album's notice.
- In a tab that has missed a save, a button does no more than its label said. "Keep it in the album"
  never replaces, and Hang never takes down. Swap just hangs its knot, if the old one has gone and
  there's room.
- If another tab has filled all the new knots' places first, "Keep the new ones" says "Added 0 knots to
  your album." and saves nothing, unless an earlier save was refused.
- A friend's card doesn't show the album's "couldn't be read" notice. Keeping from it ends that notice,
  and puts the text aside, as any keep does.
- Collect and Search go on until they end, even behind a friend's card, so they can change your card and
  album while it's on show.
- Each take-down has its own Undo offer, and they may pile up.
- Saved words and style that can't be read are reset without a notice.
- A bauble may garble a crossing whose strands are close. Its number is still right.
- A place always has the same hint, and pressing it gives the depth dial the focus.
- A string that nearly touches itself still has its exact determinant shown. One that touches has none.
- A diagram leaves out a crossing's number where there's no room for it, and has no numbers above 60
  crossings. The table always has them all.

## The code

It's all in site/src, and each file's tests are beside it, apart from the script in test/. atlas.tests tries every diagram, by taking
one setting from each region of phases. slow/count_diagrams.stet counts them another way, which takes
minutes of processor time, so run it by hand after a change to the crossing list. Likewise run
slow/count_places.stet after a change to the gap or to how random settings are drawn.

| Job | Files |
|-|-|
| The rules | waves, crossings (with its proof in proofs/), diagram, matrix (with its proof in laplace), clearance, knot, watch, collection, undo, hunt, link, saved, places, album |
| Shapes to draw | space, sides, strand, scene, flat, design, layout |
| Painting on a canvas | paint/, whose words go through the port `Lettering` so that tests can read them |
| State | workshop, keeping (the card), filling (the album), styling (the words and style), saving (refused saves) |
| Views | app, stage, dials, readout, working, shelf, collector, card, designer, sharing, checklist, gallery, keeper, searcher |

It uses Stet's look, icons, toasts, extra/sortable, extra/data_table and extra/gestures. It leaves
extra/zoomable, since a drag turns the ornament and doesn't pan it; widgets/tabs, since the four views
are one canvas; and extra/undo, since going back to a whole earlier collection would drop all the knots
hung since. Neither the album nor the list of a friend's knots is an extra/data_table, since each is a
grid of pictures in a fixed order. The dials are drawn by hand, because a phase wraps round and no slider
does.

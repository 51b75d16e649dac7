# Knots of Fairy Lights

Three waves move a point in width, height and depth, and its closed path becomes a string of lights.
The page finds the string's crossings, computes the knot's determinant, and tells you when the knot
has changed. Then it hangs provably different knots on a holiday card.

    stet run --watch    # serves it at http://127.0.0.1:8080
    stet test           # the page's tests need Chromium
    stet prove
    stet release        # writes the site to site/dist

It's written in Stet, whose pages are experimental. It has been tried only in Chromium.

## How to use it

- **Turn the dials.** Drag a ring, or use the arrow keys, to set a wave's phase. At each mark the
  string passes through itself, and only there can the knot change. The buttons set the frequency.
- **Look at it.** Drag the lights to turn them. Front, Side and Top show the knot as three flat
  diagrams, which have different crossings and the same determinant.
- **Collect.** Hang the knot that's on the dials, or let the page try random settings. Drag the
  collected knots into order, or click one to put it back on the dials.
- **Send it.** Choose the card's words and style, and save it as a picture or copy a link. Your
  knots and your card are kept in your browser, and a link holds its whole card.

## The rules

**The determinant is computed exactly from the crossing list.**
- *Proved:* the answer is the size of the determinant, by Laplace's definition, of the equations
  that the list gives, and each crossing is joined to the right arcs. It uses whole numbers alone.
  If one overflowed, the page would stop with an error, and wouldn't show a wrong answer.
- *Proved:* at each crossing that's listed, the two strands have just the same width and height, and
  the one that's called the top isn't behind the other. That's shown for a whole-number stand-in for
  the cosine.
- *Only tested:* that the stand-in follows the cosine, that no crossing is missed or repeated, that
  the equations are those of knot theory, and that nothing overflows. The tests try every usable
  choice of frequencies, and compare with known knots, a slow search and the other two sides.
- That bending a string never changes its determinant is a theorem, which is taken as given.

**Two knots are called different only when their determinants differ, and equal values never count
as proof of sameness.**
- *Proved:* a comparison says "different" just when the determinants differ, and otherwise
  "undecided". It has no way to say "the same". As the dials move, every change of determinant is
  announced, and no change is announced between equal ones.
- *Proved:* no two knots in a collection have the same determinant, and each knot's determinant is
  the one that its own setting gives.

**Settings where the string nearly touches itself are left out of the collection.**
- *Proved:* every collected knot has a measured gap of at least 20 mm. Any knot that has such a gap
  and a new determinant is accepted, while there's room.
- *Only tested:* the measuring itself, which uses floating point and rounds down, and the
  whole-number test for a string that touches itself exactly.

Only settings are saved or sent, so a saved or linked card is held to the same rules when it's opened.
What the page writes and draws is only tested, by reading back its figures, lists and pixels.

## Decisions

- Gaps are measured in space, as if the ornament were a meter wide, so 20 mm is 2% of its width.
  Points that are less than half a swing of the fastest wave apart count as neighbors.
- Frequencies run from 2 to 9, since a wave of frequency 1 never ties a knot. Phases are whole degrees.
- A card holds 15 knots. They have no names, because a determinant can't tell which knot one is.
- A string that nearly touches itself still has its exact determinant shown. One that touches has none.

## The code

It's all in site/src, and each file's tests are beside it.

| Job | Files |
|-|-|
| The rules | waves, crossings, diagram, matrix (with its proof in laplace), clearance, knot, watch, collection, hunt, link |
| Shapes to draw | space, sides, strand, scene, flat, design, layout |
| Painting on a canvas | paint/ |
| State | workshop, keeping |
| Views | app, stage, dials, readout, working, shelf, collector, card, designer, sharing |

It uses Stet's look, icons, toasts, extra/sortable, extra/data_table and extra/gestures. It leaves
extra/zoomable, since a drag turns the ornament and doesn't pan it; widgets/tabs, since the four views
are one canvas; and extra/undo, since going back to a whole earlier collection would drop the knots
hung since. The dials are drawn by hand, because a phase wraps round and no slider does.

# Reviews

## 2027-01-09, of c17a5fa

I tried the released page in Chromium, with its real storage and two windows. A knot's number below
stands for its setting in this table: frequency and phase for width, height and depth.

| Knot | Setting | Knot | Setting |
|-|-|-|-|
| 7 | 3, 40°; 2, 11°; 7, 0° | 65 | 3, 0°; 4, 30°; 7, 75° |
| 9 | 3, 86°; 2, 11°; 5, 0° | 1,849 | 5, 10°; 7, 30°; 9, 0° |
| 25 | 3, 0°; 4, 30°; 7, 110° | 14,641 | 5, 0°; 7, 5°; 9, 138° |

### Bugs

Both need the browser to refuse one save. To make it, I filled the site's localStorage with another
key, and removed that key to make room again.

**1. After one refused save, a tab erases the album knots that another tab has saved since.**

1. In a new browser whose storage is full, open a link to a card of 7 and 9 in tab A, and press "Keep
   the new ones". The page says "Your changes couldn't be saved on this device."
2. Make room. In tab B, open a link to a card of 14,641 and 1,849, and press "Keep the new ones". It
   says "Added 2 knots to your album.", and both are saved.
3. In tab A, press "Make your own", and then "Keep it in the album" for the 65 on the dials.

*Right:* the album still has 1,849 and 14,641, and gains 65. README.md says "Nothing that you do
empties a place", and that each change goes to the newest saved album, even in a tab that has missed
another's save. It also says that a kept knot is marked "You have this knot" after a reload.

*Seen:* the saved album has just 7, 9 and 65. Tab B marks 14,641 and 1,849 "New to you" again, also
after a reload. Neither tab warns of it, tab A's notice goes away, and no copy is kept aside. Taking a
knot down in step 3 erases them too. The saves were half a second to three seconds apart.

**2. After one refused save and another tab's save, a tab doesn't save its card again.**

1. The album has 7, 9, 25 and 65, the card is bare, and the storage is full. In tab A, press "Hang" at
   7. The page says that it couldn't be saved.
2. Make room. In tab B, press "Hang" at 9, which is saved.
3. In tab A, hang 25 and then 65. Reload.

*Right:* the card has 9, 25 and 65, with or without 7. There's room, and README.md says that each edit
is made to the newest saved card, even in a tab that has missed another's save.

*Seen:* tab A shows 7, 25 and 65, and never 9. Its "couldn't be saved" notice stays, and after the
reload the card has just 9. Without tab B's save, all three are saved.

### For the owner to decide

- **A friend's knot is seldom "You have this knot".** That needs the very same setting, and the ticket
  didn't ask for the third mark, "Same number as yours". With all 43 places filled, a randomly collected
  card said "You already have 0 of these 15 knots." Your own card can get that mark too: after Collect,
  Take all down and Collect, its link said "8 of these 15". README.md gives the reason, from SPEC.md.
  Should the line above the list also count the shared numbers?
- **A friend's card doesn't say that your album couldn't be read.** With a full album whose saved text
  was cut short, a link called 7 new. After "Keep the new ones" the album said "1 of 43", and the notice
  was never shown. The old text is under "album.unread", which the page can't bring back.
- **With the storage full, a take-down can empty an album place.** With a card of 7 and 9 from before
  the album, Take all down saved the bare card but not the album, which said "0 of 43" after a reload.
  The page did say that changes couldn't be saved. Should the take-down be refused?
- **A refused keep can't be tried again from the friend's card.** The knots say "You have this knot" and
  the button is disabled, though nothing was saved. The page does show its notice.
- **Two keeps at one instant lose one.** README.md says so. I saw it with two windows' presses sent
  together, but not 5 ms apart. With the processor slowed fourfold, I saw it at 20 ms but not at 50.
- **A bauble can garble a crossing.** Hang 3, 55°; 5, 358°; 8, 288° alone on a garland. At the Front
  diagram's crossing 6, both strands are broken, and the lower one is drawn over the upper. It takes a
  close look, and the number is right. By a model of the painting, about one clear knot in 40 has such a
  crossing.

### Tried, and found right

- Which of 600 random settings a link shows, and their determinants, against a separate program that
  works from the curve itself. They differed only in two strings with true gaps of 20.1 and 20.3 mm,
  which the page left off, within README.md's 1.5 mm.
- The test of all 15,416 diagrams, run as the page's JavaScript.
- 683 random hangs, swaps, take-downs and Undos from a full card and album, with several Undos on offer,
  against a model of README.md's rules. Also replacing an album knot twice and undoing both, dragging
  knots into order, dragging off a dial, and following the hint for 14,641.
- Links that are empty, cut short, out of range, too long, or have a knot twice or tracking parameters.
  Back and reload after a keep, and a full card at 320 pixels.
- Greetings with emoji, quotes, Arabic, Thai and stacked accents, too long, or typed by an input method.

## 2027-01-09, a second review, of 45b046a

The code is the same as above, and so are the knots' settings. I tried the released page in Chromium,
looking at what that review didn't: the canvases, fingers and keys, and leaving the page midway. The
phone was Chromium's emulation of one, at 375 by 667.

### Bugs

None of them loses a knot or gives a wrong determinant.

**1. After the browser's graphics restart, the pictures stay blank, and the card is saved blank.**

1. With 7, 9 and 25 on the card, press "Front".
2. Restart the browser's graphics process, as a driver reset does. I ran Chromium with accelerated
   canvases (on SwiftShader), and sent the DevTools command `Browser.crashGpuProcess`. The browser
   gave every canvas back, empty, and the page went on running.
3. Press "Save as a picture". Then type a signature, and press it again.

*Right:* the pictures come back, and the saved one is the card. Failing that, the page says that it
couldn't save it. No owner would want an empty file to pass for the card.

*Seen:* ten seconds on, the card, the diagram and every knot's picture in the list and the album are
still blank, as are a friend's card and its list in another tab. The first file is a wholly transparent
PNG of 1500 by 2100, and nothing warns of it. After the signature, the card has its words and border,
but no tree or knots. Choosing other paper brings the card back but not the small pictures. A reload
mends it all.

**2. On a phone, scrolling the page throws away the diagram that you chose, and its crossing list.**

1. With 65 on the dials, open "How is the determinant worked out?" and press "Top". There are 32
   crossings, and the table has 32 rows.
2. Scroll down toward the table, with a finger that starts on the picture and moves straight up.

*Right:* the page scrolls, and Top is still chosen. A drag is meant to turn the ornament, but this is a
scroll, which stage.css allows there "since the picture fills most of a phone's screen".

*Seen:* the page scrolls, but the view goes back to "Lights". "Crossings" says 17, and the table has
the Front's 17 rows, with nothing to say that they aren't the Top's. It happened on every swipe, from 2
to 20 pixels a move. The Front diagram goes too, and with it the numbers that the table refers to.

**3. A tall accent in the greeting leaves stray marks on the card.** This one is slight, and depends on
the fonts that are installed.

1. Type the signature "Ann", and then the greeting "GIÁNG SINH ẤM ÁP", a letter at a time.
2. Change the greeting to "Hi", and press "Save as a picture".

*Right:* the card has just the words that are in the fields, as it does after a change of paper and back.

*Seen:* step 1 leaves four thin gold dashes above the greeting, beside the accent of Ấ. After step 2
there are five, over bare paper, and the saved picture differs from the clean card's. "ẨM ÁP Ẵ Ễ"
leaves marks up to five pixels tall.

### For the owner to decide

- **Collect and Search go on behind a friend's card, with no Stop button.** In a new browser, open a
  link to 65, 9, 1,849, 7 and 25, press "Make your own", start Collect, and go Back. With the friend's
  card on show, my card grew from 2 knots to 15, and three of the friend's went from "New to you" to
  "Same number as yours", so they could no longer be kept. Search took the album from 3 to 24 in the same
  way. You did start them, but it looks as if the friend's card did it. Should leaving stop them?
- **Words and style that can't be read are dropped without a notice.** With the saved "design" cut short,
  the card said "Happy Holidays" again. The knots and the album each get a notice for that.
- **Undo offers can cover a phone's screen.** Eight quick take-downs hid two thirds of it, with some of
  the knots that were left.

### Tried, and found right

- All 512 choices of frequencies at the first phases: whether the string touches itself, and the number
  of crossings. The slowest took 0.16 s.
- The crossing table sorted, scrolled to its 110th row, and then cut to 7 rows. Six diagrams by eye.
- All three arrangements with 1 to 15 knots, by eye. The page from 320 to 1,920 pixels wide, and the
  dials and album in high contrast.
- Completing the album by Collect and 28 hints. A finger can reach both phases that give a clear 14,641.
- Double clicks on take-down, Undo, Hang, Hint and an album picture. Hanging, taking down, Undo and
  reordering by keyboard, and dragging a knot while Collect runs.
- Going Back to a page that the browser had cached, after another tab changed its card and paper.
- A browser that blocks storage altogether: the page says so, and Collect, Undo and copying a link work.
- A full card and album with the processor slowed fourfold: under 4 s to open, and about 1 s an edit.

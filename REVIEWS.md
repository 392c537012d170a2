# Reviews

## 2027-01-09, at 34e32a3

Three small bugs. No ball was seen to break a rule, and no change while paused moved the moment or a
mark.

### What was tried

- **On the page, with the software GPU:** eight random runs of 22 jumps, turns, changes, Undos and Redos,
  about half of them made without waiting a frame. Each ended with the same counts, lit count and
  "Gathered within" as a fresh strike taken to that moment. Also two tabs, a reload at each width of
  fan, Help during a drag, odd typed distances, a stroke across the whole map, 12 posts with 8 pockets,
  and windows from 390 to 1,366 px. Without a GPU, 400 random steps.
- **The shader's code, on the CPU:** a sample of balls on 900 randomly reshaped tables, 300 of them to
  1,000 m, thin fans aimed into corners and between touching posts, and a whole shot to 1,000 m with a
  post that fits the end of the oval. No ball was found late, off the table or inside a post or a
  pocket. The most bounces seen in one step was 2,529.
- **Not tried:** a real GPU, or a browser other than Chromium.

### Bugs, worst first

1. **A press that changes nothing overwrites the table that another tab saved.**
   - Input: open two tabs. In the first, press O. In the second, choose Lens and press O twice. In the
     first, click the letter C without moving it. Reload the second.
   - Right: it opens on the lens with two posts. README.md says that the saved table is "the last that
     was changed, in any tab", and the click changed nothing.
   - Seen: it opens on the oval with one post, and the lens is gone for good. A tab that was opened just
     before the click had the lens.
2. **One pocket's count is written in the middle of another pocket.**
   - Input: on Oval, type 3, leave the field, and press K twice.
   - Right: the middle pocket holds 19,572 balls and the one above it 16,100, and each number should be
     read as its own pocket's.
   - Seen: "16,100" is in the very center of the middle pocket, and "19,572" is below that. The upper
     pocket seems to have no count. The totals in the panel are right.
3. **A key or a press that changes nothing can throw away the shot and its marks.**
   - Input: on Circle, type 5, press Turn back, and while it plays press Delete on cushion C, which
     can't be deleted. Or on Pool, turn back at 1 m, type 1000, play on a little, pause, and click the
     letter C without moving it.
   - Right: the shot and its mark stay. README.md lists what strikes a new shot, and each needs Strike,
     a table, Tour or a change. It also says that a drag that leaves the table as it was "leaves a
     paused shot alone", though under a heading that stops at 1,000 m.
   - Seen: both times the same table plays from 0 with no marks. Marks aren't steps for Undo.

### For the owner to decide

The four limits that the owner has settled (one saved table, two odd bounces, one return, a slow frame)
aren't raised again.

- **Oval's meetings come apart without a warning.** On a true ellipse the balls meet every 3 m. "Gathered
  within" is 0.8 mm at 12 m, 23.7 mm at 18 m and 710.9 mm at 24 m, under the caption that every ball
  meets the others. An ellipse magnifies rounding at each meeting, but Help only says that of chaotic
  tables. Should the page say so?
- **Brushing a paused shot wipes its trails,** and Clear the brush doesn't bring them back. On Circle at
  4 m the glowing curves are gone after one dab. README.md doesn't mention it.
- **Resizing wipes the map as well as the trails,** leaving only each ball's latest bounce. At 830 px
  wide, just choosing Add post wipes a paused shot's trails. Should a paused picture be drawn again?
- **A 9th pocket or a 13th post is refused in silence,** and neither Help nor README.md gives the limits.
- **A mark can be hidden well short of 1,000 m.** On Pool, type 300, and before it arrives press Turn
  back and type 2. The timeline is 10 m long and shows no mark, but at 301 m the balls have turned.
- **Two figures are looser than they sound,** and did no harm. Cushions were pushed 0.6 mm into each
  other, where README.md says about 0.1. On Circle, balls that are turned back at 100 m "come home" to
  within 4.1 mm.

## 2027-01-09, at 5399ed6

A second look at the same code, where the first didn't go. Four bugs, all in the page's layout and
controls. No label was seen to be false. The three bugs above weren't tried again.

### What was tried

- **On the page, with the software GPU:** short windows, a touch screen held both ways, the keyboard's
  focus across changes, handles that overlap, a drag that's let go off the table, losing the GPU during
  a drag, a tab that's hidden during a jump, a very long stroke, and turning back at up to 100 m from
  eleven striking points on Circle and Triangle.
- **On the CPU, on 400 randomly reshaped tables:** the referee bore out all 2,916 "Repeating" and
  "Pocketed" labels from a sweep of the aim, and over 2,100 paths from Find a repeat. Each table came
  back unchanged from its saved text.
- **Not tried:** a real phone, a real GPU, or a browser other than Chromium.

### Bugs, worst first

1. **On a phone that's held sideways, there's no table.**
   - Input: open the page on a touch screen of 844 × 390 px.
   - Right: the table shows, as it does upright, and at 820 × 390, where it has 312 px of height.
   - Seen: the table's height is 0. The timeline comes straight after the list of tables, and there's no
     table to scroll to. It has 16 px at 852 × 393, 58 px at 915 × 412 and 113 px at 932 × 430. With a
     mouse at 844 × 390 it has 69 px, most of it under the letters.
2. **Undo and Redo move the keyboard to another handle, so the next arrow changes the wrong thing.**
   - Input: on Oval, press O, Tab to cushion C, press Ctrl+Z, and press Up.
   - Right: the post goes and C bends, since she hasn't left C.
   - Seen: the focus jumps to E, and Up bends E, which also loses the Redo. From the striking point,
     that Undo leaves nothing focused, and Redo jumps to cushion H.
3. **On a phone, a finger can't pick up Pool's pockets.**
   - Input: on a touch screen of 390 × 844 px, choose Pool, and drag the bottom middle pocket or the
     bottom right one.
   - Right: some part of the pocket moves it, as with a mouse at 1,366 px. README.md says that pockets
     can be moved.
   - Seen: none of 42 drags, from points all over those two pockets, moved either. Dragging the middle
     one bends cushion C.
4. **Erase can take away a post when a pocket is pressed.**
   - Input: on Oval, press O and then K. Choose Erase, and press 0.175 m above the center, which is in
     the pocket, 25 mm from its middle and 15 mm clear of the post.
   - Right: the pocket goes. The page says "Press on a post or a pocket to take it away".
   - Seen: the post goes, and the pocket stays. Undo brings it back.

### For the owner to decide

- **Help promises too much of Circle.** It says that the balls "all come home, from up to a hundred
  meters". Struck from 0.3 m right of the center and 1 m below it, they're gathered within 63.6 mm when
  they should be home from 100 m. From nearby it's 30.9 mm after only 50 m. Triangle's worst was 1.2 mm.
- **Find another can find the same path, and doesn't say so.** On Triangle, press K and Find a repeat.
  Each Find another then gives the very same 6 bounces, and restarts a playing shot without its marks.
  That happened on 32 of the 400 tables. Should it say "None found"?
- **Cut pocket doesn't cut at a corner or at a cushion's letter,** which is where Pool has its own. The
  press picks up the handle, though the advice says to press on "the cloth or a cushion".
- **A post that stands in a pocket can't be dragged.** It's drawn on top, but the pocket moves.
- **Delete moves the focus to the next post or pocket,** so holding it on Pool's first post erases all
  nine.
- **A stroke stops in silence after 1,000 moves of the pointer,** which is some 17 seconds of scribbling
  at 60 a second. A new stroke replaces it, so it can't be carried on.
- **Weave and Stadium become "A table of your own"** when the fan is moved and put back. Oval doesn't.

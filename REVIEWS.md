# Reviews

## 2027-01-09, at a0351ce

**No bug was found.** There are some things for the owner to decide, below.

### What was tried

All of it was in Chromium, on a software GPU and with simulated fingers.

- 628 random laps, throws, Straightens, Ks, Clears, loads, links, Undos, Redos and reloads on wheels
  of one's own, 72 of them refused. After each, Text and the ledger matched a separate model.
- About 3,700 random keys, drags, knobs, layouts and links, with play, the signaller and the carriers
  going on and off. Nothing panicked, the ledger matched the text, and reloads brought the text back.
- Numbers too large for 64 bits, odd spaces and characters, escaped links, Back, damaged storage and
  two tabs. Line numbers on 120 random texts, at six widths.
- A dialog opened in mid-drag, two mouse buttons at once, keys with Ctrl or Caps Lock, taps beside a
  knob, and windows from 320 by 568 up.
- A wheel of 3, a run of 200, and 200 runs of one, at top speed. With drawing off, each kept 60 frames
  a second.

### For the owner to decide

Each was seen, and each looks deliberate or is a gap that README.md names. The worst is first.

1. **Looking at a friend's link can lose your own track.** Load `1101100000000`, and leave it paused.
   Open any link in a second tab, and close that tab. Reload the first: it has the link's track, and
   nothing to undo. That follows "the last to change is kept", though nothing was done in the second
   tab. Should a link that's only been looked at replace what's kept?
2. **A press outside Text throws away what was typed,** without asking, and so does Escape. Type a
   pattern, press beside the dialog, and open Text again: it's gone, and Undo can't bring it back.
   Should it be kept until it's loaded, or Close is pressed?
3. **If the browser won't keep anything, the page doesn't say so.** With the storage full, load a text
   and reload. An older track comes back, and there was no notice.
4. **On a large wheel, a long run can pass for a short one until you zoom in.** In a window of 1440 by
   800, load a line of 30 0s, 18 1s, 30 0s, 9 1s and 513 0s. The 18's white rims blend with its color,
   and both runs are pale pink. Their beads' average red, green and blue are 205 128 180 and
   217 140 183, though the ledger has the 18 in deep magenta. A 14 is nearly as close to a 7. An earlier
   ticket says that a run of over 12 never looks like one of 12 or fewer. Is zooming enough?
5. **A slip of one pixel makes the eraser take a second ball in mid-lap.** On One ring with balls in
   10 to 16, play, and press the eraser on the front bead as it nears the line between boxes 17 and
   18. Held still, that leaves 17 to 22. If the mouse slips over the line it's a drag, so the ball that
   lands in 18 goes too, and the run is broken. A hand that's following a bead is seldom still.
6. **About half of the overtakings make no sound.** Junction's first 20 laps have 83, and at the opening
   speed 40 chimed. Even at the slowest speed, `111000100000` / `111000100000` sounds only one of its
   two. The code leaves out chimes that come close together, but README.md and an earlier ticket say
   that an overtaking sounds both runs' notes. If that's wanted, it belongs among README.md's choices.
7. **Knobs cover boxes on an upright phone too.** At 390 by 664, which is about what a browser's bars
   leave of 390 by 844, the middles of 42 of Junction's 400 boxes are under a knob's button. At 390 by
   844 none is. README.md gives only a phone held sideways as its example.

## 2027-01-09, at d507ba6

A second look, at what the first left out. **Two small bugs were found,** and neither breaks a rule
about balls or runs.

### Bugs

1. **A mouse that's left lying on the ledger sends the keys' brush to another ring.**
   - Input: on a first visit, in a window of 1280 by 720, pause. Leave the mouse on the middle of the
     ledger's third row, at 1150, 190, and don't touch it again. Type I I L L X K L K L K.
   - Right: a run of 3 on the second ring, as there is with the mouse on the background. README.md says
     that L moves the brush along its ring, and that K paints there.
   - Seen: a run of 2 in boxes 0 and 1 of the first ring. The brush went when X changed the rows'
     heights, and the next key brought it out at the first box.
   - Painting alone can do it. On Figure of eight, Clear and Straighten, leave the mouse at the top edge
     of the second row, and type L six times and then K L K L K L K. That gives balls in 0, 1, 2 and 5,
     and not in 5 to 8.
2. **At an address with a doubled slash, a reload replaces your work with the link.** It's rare, but a
   page that was opened at such an address also puts both slashes in the links that it copies.
   - Input: under `stet run`, open the page with `//#1101100000000` after the port. Press X and N, and
     reload.
   - Right: an empty ring at lap 1, as with one slash. README.md says that a link is taken out of the
     address once it's been read, and that a later reload brings back your work since.
   - Seen: the link stayed in the address, and the reload gave its 3 and 1 at lap 0. Undo brings the
     work back then, but not after a second reload. Another link, put after that tab's `#`, was ignored
     with no notice.

### What was tried

All of it was in Chromium, in real time, on a software GPU and with simulated fingers and mouse.

- 15,000 laps of a scattered Rosette at top speed, with the signaller and the chimes on. The run lengths
  never changed, and memory didn't grow. Nor did the GPU's, over 300 Undos and 300 Redos.
- 246 random bouts of up to four fingers on tracks, knobs and panels, with dialogs, links, Undo and
  turning the phone in mid-touch. After each, a tap painted its box and One lap ran.
- Leaving the page and coming Back, with the browser's page cache and without. After a crash of the
  GPU's process, the same picture came back.
- The sound that the browser makes, read by an analyser: a 3 passing a 1 has just its two pitches.
- The overtakings in 2,240 meetings of three runs. Pictures of the bands on a wheel of 3, on an uneven
  row, and past the last lap that's counted.
- The keyboard alone, held keys, a pen, odd addresses, a line of 200,000 boxes, selecting text out past
  the dialog's edge, dense screens, and phones held sideways.

### For the owner to decide

Each was seen. The worst is first.

1. **If the page misses a button's release, the mouse goes on painting.** Press on a track, go to another
   tab, come back with the button up, and move along the track: each box is painted. The release was
   withheld by the script, so how often a real browser loses one is unknown.
2. **On a phone, a refusal's notice hides the ledger.** At 390 by 844, load `layout: 12 20` / `thrown: 1` /
   six 1s and twenty-six 0s, and press Straighten. For five seconds it covers the ledger, Straighten and
   the top half of Play's row. At 900 by 700 it's over Erase and Undo.
3. **With Carriers on, One lap can run for a minute while the button says Play.** On a wheel of 600 it
   took 51 seconds at the opening speed, with no Pause to press.
4. **When three runs meet, a pair can chime twice.** Load `1110000110010` and 87 more 0s, and turn on
   Chimes. The 2 and the 1 sound at lap 1 and again at lap 3, since the 3 knocks the 2 back behind the 1.
   That's true to the picture, though only three pairs change places. Of the 2,240 meetings, 314 didn't
   have just three overtakings.
5. **Outside a wheel, a band can take on another length's color.** Play `11111000111000010` and 43 more
   0s. The 5's band is teal inside, and outside it fades to a blue like a 6's. The code means it to, but
   README.md says that the spirals have the same colors as the beads.
6. **With the browser zoomed far in, the track has no room.** In a window of 480 by 240, which is about a
   desktop's at 400%, it gets 21 pixels of height. At 320 by 256 it gets none, and the toolbar is below
   the window's edge, with no way to scroll to it.

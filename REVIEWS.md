# Reviews

## 2027-01-09, at a0351ce

**No bug was found.** There are some things for the owner to decide, below.

### What was tried

All of it was in Chromium, on a software GPU and with simulated fingers.

- 628 random laps, throws, Straightens, Ks, Clears, loads, links, Undos, Redos and reloads on wheels
  of one's own, 72 of them refused. After each, Text and the ledger matched a separate model.
- About 3,700 random keys, drags, knobs, layouts and links, with play, the signaller and the carriers
  going on and off. Nothing panicked, the ledger matched the text, and reloads brought the text back.
- Numbers too large for 64 bits, odd spaces and characters, escaped links, Back, damaged storage and
  two tabs. Line numbers on 120 random texts, at six widths.
- A dialog opened in mid-drag, two mouse buttons at once, keys with Ctrl or Caps Lock, taps beside a
  knob, and windows from 320 by 568 up.
- A wheel of 3, a run of 200, and 200 runs of one, at top speed. With drawing off, each kept 60 frames
  a second.

### For the owner to decide

Each was seen, and each looks deliberate or is a gap that README.md names. The worst is first.

1. **Looking at a friend's link can lose your own track.** Load `1101100000000`, and leave it paused.
   Open any link in a second tab, and close that tab. Reload the first: it has the link's track, and
   nothing to undo. That follows "the last to change is kept", though nothing was done in the second
   tab. Should a link that's only been looked at replace what's kept?
2. **A press outside Text throws away what was typed,** without asking, and so does Escape. Type a
   pattern, press beside the dialog, and open Text again: it's gone, and Undo can't bring it back.
   Should it be kept until it's loaded, or Close is pressed?
3. **If the browser won't keep anything, the page doesn't say so.** With the storage full, load a text
   and reload. An older track comes back, and there was no notice.
4. **On a large wheel, a long run can pass for a short one until you zoom in.** In a window of 1440 by
   800, load a line of 30 0s, 18 1s, 30 0s, 9 1s and 513 0s. The 18's white rims blend with its color,
   and both runs are pale pink. Their beads' average red, green and blue are 205 128 180 and
   217 140 183, though the ledger has the 18 in deep magenta. A 14 is nearly as close to a 7. An earlier
   ticket says that a run of over 12 never looks like one of 12 or fewer. Is zooming enough?
5. **A slip of one pixel makes the eraser take a second ball in mid-lap.** On One ring with balls in
   10 to 16, play, and press the eraser on the front bead as it nears the line between boxes 17 and
   18. Held still, that leaves 17 to 22. If the mouse slips over the line it's a drag, so the ball that
   lands in 18 goes too, and the run is broken. A hand that's following a bead is seldom still.
6. **About half of the overtakings make no sound.** Junction's first 20 laps have 83, and at the opening
   speed 40 chimed. Even at the slowest speed, `111000100000` / `111000100000` sounds only one of its
   two. The code leaves out chimes that come close together, but README.md and an earlier ticket say
   that an overtaking sounds both runs' notes. If that's wanted, it belongs among README.md's choices.
7. **Knobs cover boxes on an upright phone too.** At 390 by 664, which is about what a browser's bars
   leave of 390 by 844, the middles of 42 of Junction's 400 boxes are under a knob's button. At 390 by
   844 none is. README.md gives only a phone held sideways as its example.

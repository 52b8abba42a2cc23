// The explanation behind the question mark.
import widgets/dialog { Dialog }
import widgets/shortcuts
import ./commands

pub view Help() {
  <Dialog class="help" aria-label="How it works" on.close={commands.run(:help)}>
    <h2 tabindex="-1" autofocus>"The box-ball system"</h2>
    <p>
      "A carrier circles each ring of boxes. It picks up every ball, and drops one in each empty box while it has any. That's the whole rule, and "
      <b>"Carriers"</b>
      " slows it down so that you can watch."
    </p>
    <p>
      "A run of five balls moves five boxes in a lap, so long runs catch short ones. They tangle for a while, and then both come out whole. Each ball is colored by the length of the run that it really belongs to, even in a tangle. Runs of over twelve are trimmed with white."
    </p>
    <p>
      "The spirals are the past. They spread from the track, inward and outward, and a zigzag shows where a run was knocked back as a longer one passed through it."
    </p>
    <p>
      "Each ring's first box has a white dot, just past a bar, and the arrows after it point the way."
    </p>
    <h3>"Things to try"</h3>
    <ul>
      <li>"Drag along a track to paint a run. Hold Shift to erase."</li>
      <li>
        "Pause, and paint two pairs of balls with one box between them. They aren't two runs of two."
      </li>
      <li>"Throw a switch while a run is crossing it, and see what becomes of the pieces."</li>
      <li>
        "Let the signaller work for a while. Then Straighten every switch, and see which runs each wheel has."
      </li>
      <li>"Crowd a small wheel and try to split it off. A ring has to stay under half full."</li>
      <li>"Undo takes back your latest change and the laps since, and Redo returns to them."</li>
      <li>
        "Open Text to type in a pattern of 0s and 1s, copy the track out, or send it as a link."
      </li>
      <li>
        "Scroll or pinch to zoom, and drag the background to move. Or tab to the picture, and use +, - and the arrows."
      </li>
    </ul>
    <shortcuts.Sheet class="wide-only" commands={commands.with_keys}/>
    <footer><button class="primary" on.click={commands.run(:help)}>"Close"</button></footer>
  </Dialog>
}

// The rules and the keys, for the player.
import icons { Icon }
import widgets/shortcuts
import ./keys
import ./titled_dialog { TitledDialog }

pub view Help() {
  var is_open = false

  <button class="ghost" aria-label="How to play" on.click={@is_open = true}>
    <Icon name={icons.circle_question_mark}/><span class="wide-only">"How to play"</span>
  </button>
  if @is_open {
    <TitledDialog
      title="How to play"
      class="help"
      aria-label="How to play"
      on.close={@is_open = false}
    >
      <div class="pages">
        <Rules/>
        <shortcuts.Sheet commands={keys.commands}/>
      </div>
    </TitledDialog>
  }
}

view Rules() {
  <div class="rules">
    <Diagram/>
    <p>
      "Place each awning, and draw one hinge across it. When the train comes, the side that's away "
      "from the post flips over, and lands as its own mirror image."
    </p>
    <ul>
      <li>
        <b>"Open,"</b> " the awnings must shade all of every basket. They may overlap anything."
      </li>
      <li>
        <b>"Folded,"</b> " each must miss the track, the lampposts and the other awnings' flaps. "
        "Just touching is fine."
      </li>
      <li><b>"The fixed part"</b> " of each must cover its own post."</li>
    </ul>
    <p>
      "The shoppers step aside, and the train passes over the baskets. They've done this before."
    </p>
    <p>
      "The list says what's still wrong. At its top, choose By problem, or By awning to work on one "
      "at a time. Press an awning's heading to select it. A problem that two share is listed under "
      "the first, and neither is ready until it's put right."
    </p>
    <h3>"The Branch line"</h3>
    <p>
      "The ninth stop has thousands more markets. Choose a size and a number from 1 to 9999. Quiet "
      "has three awnings, Busy four and Packed six. Each market is the same for everyone, so tell a "
      "friend its name, or use Copy link."
    </p>
    <p>
      "Each size has a tally of the markets you've cleared. One counts as without hints if you took "
      "none before you first cleared it, and neither Undo nor Start over takes a hint back. After a "
      "clear, Next market opens the next number that you haven't cleared."
    </p>
  </div>
}

// The flap's corners at (13, 15) and (26, 13) land at (13, 3) and (26, 5), across y = 9.
view Diagram() {
  <svg
    class="tint-red"
    viewBox="0 1.5 48 15"
    role="img"
    aria-label="A flap, and where it lands across its hinge"
  >
    <path class="cloth" d="M9 5.5H21L23.2 9H10.5Z"/>
    <path class="cloth flap" d="M10.5 9H23.2L26 13L13 15Z"/>
    <path class="landing" d="M10.5 9L13 3L26 5L23.2 9"/>
    <path class="hinge" d="M8 9H26"/>
    <circle class="post" cx="16" cy="7" r="0.7"/>
    <text x="28" y="5.4">"where the flap lands"</text>
    <text x="28" y="9.5">"the hinge"</text>
    <text x="28" y="13.6">"the flap, open"</text>
    <text x="8" y="7" text-anchor="end">"fixed part"</text>
  </svg>
}

import icons { Icon }
import widgets/shortcuts
import ./commands
import ./modal { Modal }

pub view Help() {
  <Modal class="help" aria-label="How to play">
    // Otherwise the button would get the focus, and a small screen would open at the bottom.
    <h2 tabindex="-1" autofocus>"How to play"</h2>
    <p>"You’re lying on the forest floor, looking up. Shade a crown around every trunk."</p>
    <ol>
      <li>
        <b>"Size. "</b>
        "A crown is one piece, joined side to side. It has exactly as many cells as its number, counting the trunk. Until it does, a tag such as −2 shows how many it lacks."
      </li>
      <li>
        <b>"Calm. "</b>
        "Two crowns may not overlap or share a side. They may meet at a corner."
      </li>
      <li>
        <b>"Wind. "</b>
        "A gust moves every crown one cell along its own arrow, even out of the frame. Where they land, they still may not overlap or share a side."
      </li>
    </ol>
    <p>
      "Drag from a crown, or tap beside one, to grow it. Tap a leaf to prune it, along with any that hang from it. Hold Space to see the wind. Each grove has one solution."
    </p>
    <p>
      "Once a crown is full, you can move one of its leaves. Drag it to a sky cell beside that crown, which has to stay in one piece. If you change your mind, bring the leaf back before you let go."
    </p>
    <p>
      "Room and Hint dot the cells that a tree can reach. A wind mark, "
      <span class="wind-mark"><Icon name={icons.wind}/></span>
      ", is on a cell that the wind bars: the tree could reach it in calm, but a leaf there would hit another crown in a gust. With Room on, touch an unfinished tree’s trunk to see its room. A tap on a leaf still prunes it."
    </p>
    <p>
      "On a keyboard, move with the arrows. Enter grows or prunes, and Shift with an arrow drags by one cell, which grows a crown or moves a full one’s leaf."
    </p>
    <shortcuts.Sheet commands={commands.all}/>
    <footer>
      <button class="primary" on.click={commands.close_overlay()}>"Back to the trees"</button>
    </footer>
  </Modal>
}

import widgets/dialog
import widgets/shortcuts
import ./commands { Command, shortcut_of }

pub view Help(on.close) {
  <dialog.Dialog class="help" aria-label="How to play" on.close={on.close()}>
    // The focus starts here so that a small screen opens at the top.
    <h2 tabindex="-1" autofocus>"How to play"</h2>
    <p>
      "In Kampala, eggs rolled in a chapati are a "
      <em>"rolex"</em>
      ". At this stall, people order "
      "theirs by the picture that they want inside."
    </p>
    <ol>
      <li>
        <strong>"Lay strips"</strong> " from the bowls. The bread is rolled from the left, so its "
        "left end becomes the middle of the spiral."
      </li>
      <li>
        <strong>"Shape them."</strong> " Drag a strip to slide it, an arrow to change its width, "
        "or an end to turn and trim it."
      </li>
      <li>
        <strong>"Work from left to right."</strong> " A thick filling pushes later turns outward, "
        "so everything after it lands at a new angle. Bread at a ▲ ends up at the top."
      </li>
      <li>
        <strong>"Roll it."</strong> " The knife cuts at A, B and C. Each slice is turned to its "
        "best angle and compared with the order, and the weakest one decides your stars. "
        "Three stars need every piece in its place and of about the right size. "
        "Where strips of the same filling cross, either may be on top. Where different fillings "
        "cross, the one on top counts, and may cost stars."
      </li>
    </ol>
    <p>"If you're stuck, the light bulb outlines one more strip of a layout that works."</p>
    <h3>"A day at the stall"</h3>
    <p>"Choose it from the menu. Five customers come in turn, and there's no clock."</p>
    <ul>
      <li>
        <strong>"The bowls run out."</strong> " On day 1 they hold what the five orders need, and "
        "a tenth more. Each shows what this chapati would leave, and only rolling spends it."
      </li>
      <li>
        <strong>"The supplier gets meaner."</strong> " Each bowl opens with 3 g less for every day "
        "after the first, but never with less than the orders need. Trying a day again cuts "
        "nothing more."
      </li>
      <li>
        <strong>"Each star pays 1,000 shillings,"</strong> " and each hint takes 500 off. Two or "
        "three stars, with no hint and the sketch never shown, earn a tip of 1,000."
      </li>
      <li>
        <strong>"You get one roll each,"</strong> " and can't unroll it. Send away skips a "
        "customer, earning and using nothing."
      </li>
      <li>
        <strong>"Rent is 10,000."</strong> " Take that much to go on to the next day, or else try "
        "the same one again. You can leave and come back, and the menu's stars don't change."
      </li>
    </ul>
    <details>
      <summary>"Keys"</summary>
      <shortcuts.Sheet commands={Command.all.map(shortcut_of)}/>
    </details>
    <footer>
      <button class="primary" on.click={on.close()}>"Back to the stall"</button>
    </footer>
  </dialog.Dialog>
}

// The game in three steps.
import icons { Icon }
import ./wording { scoring_text }

pub view HowToPlay() {
  <ol class="tiles steps">
    <li class="tile">
      <strong><Icon name={icons.book_open}/>"Read the rulebook"</strong>
      "There are secret copies of it. In each, a limit is off by one, or a condition has been dropped."
    </li>
    <li class="tile">
      <strong><Icon name={icons.crosshair}/>"Spend your cases"</strong>
      "You get a few a day. Choose inputs and give the right answer, and you expose every copy that disagrees."
    </li>
    <li class="tile">
      <strong><Icon name={icons.trophy}/>"Find what others miss"</strong>
      "{scoring_text} Each bug counts once."
    </li>
  </ol>
}

// The scoring, for someone who is new to it.
import ./wording

pub view HouseRules(has_referee: Bool) {
  <details class="house-rules">
    <summary>"House rules"</summary>
    <ul>
      <li>"A game is played for 1 point, and a gammon is worth twice the stake."</li>
      <li>
        "A double is an offer to double the stake or concede. Whoever refuses it pays the stake from before the offer. Whoever accepts it is the only one who may double next."
      </li>
      <li>
        "When someone first comes within a point of winning, nobody may double for one game. That's the Crawford game."
      </li>
      <li>
        "One player can enter several games, and the other confirm them together afterwards. They count in order."
      </li>
      <li>
        if has_referee {
          "A game counts once the opponent or the owner confirms it. The owner settles disputes."
        } else {
          "A game counts once the opponent confirms it. Nobody rules on their own match. {wording.must_agree}"
        }
      </li>
    </ul>
  </details>
}

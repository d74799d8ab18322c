// Matches as small tiles, each of which opens its match.
import widgets/relative_time { RelativeTime }
import ../../share/game { Side }
import ../../src/cards { MatchCard }
import ./pieces { Checker, StageBadge }
import ./wording

pub view MatchTiles(cards: List<MatchCard>, ...ul) {
  <ul class="tiles" ...>
    for card in cards key card.version.id {
      <li>
        <a class="card tile" href="/matches/{card.version.id}">
          for side in Side.all {
            <span class="side" class.lost={card.stage is :finished and card.sheet.winner() != side}>
              <Checker side={side}/>
              <span class="name">{wording.name_on(card, side)}</span>
              <strong>"{card.sheet.score(side)}"</strong>
            </span>
          }
          <span class="foot">
            if card.stage is :playing and card.sheet.is_crawford_next() {
              <span class="badge primary">"Crawford game"</span>
            } else {
              <StageBadge stage={card.stage}/>
            }
            <small class="muted">
              "To {card.sheet.length} · " <RelativeTime at={card.changed_at} is_past={true}/>
            </small>
          </span>
        </a>
      </li>
    }
  </ul>
}

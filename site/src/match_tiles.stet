// Matches as small tiles, each of which opens its match.
import widgets/relative_time { RelativeTime }
import ../../share/game { Side }
import ../../src/cards { MatchCard }
import ./pieces { Checker, StageBadge }
import ./wording

pub view MatchTiles(cards: List<MatchCard>, lists_waiting: Bool = false, ...ul) {
  <ul class="tiles" ...>
    for card in cards key card.version.id {
      <li>
        <a class="card tile" href="/matches/{card.version.id}">
          for side in Side.all {
            <span class="side" class.lost={card.stage is :finished and card.sheet.winner() != side}>
              <Checker side={side}/>
              <span class="name">{wording.name_on(card, side)}</span>
              <strong>"{card.sheet.score(side)}"</strong>
            </span>
          }
          if lists_waiting and not card.waiting.is_empty() { <WaitingLines card={card}/> }
          <span class="foot">
            if card.stage is :playing and card.sheet.is_crawford_next() {
              <span class="badge primary">"Crawford game"</span>
            } else {
              <StageBadge stage={card.stage}/>
            }
            <small class="muted">
              "To {card.sheet.length} · " <RelativeTime at={card.changed_at} is_past={true}/>
            </small>
          </span>
        </a>
      </li>
    }
  </ul>
}

view WaitingLines(card: MatchCard) {
  <small>"Not counted yet:"</small>
  <ol class="waiting-lines">
    for waiting in card.waiting {
      <li>
        "Game {waiting.number}: {wording.result_of(card, waiting.game)}"
        if waiting.is_disputed { <span class="danger">" (disputed)"</span> }
      </li>
    }
  </ol>
}

// Who did what in a match.
import widgets/relative_time { RelativeTime }
import ../../src/cards { MatchCard }
import ../../src/history { HistoryLine }
import ./wording

pub view HistoryList(card: MatchCard, lines: List<HistoryLine>) {
  <details class="history">
    <summary>"History"</summary>
    <p class="muted">"Only the two players and the owner can see this."</p>
    <ul class="list">
      for line in lines {
        <li>
          <div>
            <span>"{line.name} {deed_text(card, line)}"</span>
            if line.reason is some(reason) { <q>{reason}</q> }
            for dropped in line.aftermath.dropped key dropped.number {
              <small>
                "{fate(line, dropped.number)}: {wording.account_of(card, dropped.game)}"
              </small>
            }
            if moved_up(line) is some(sentence) { <small>{sentence}</small> }
          </div>
          <RelativeTime at={line.at} is_past={true} class="muted"/>
        </li>
      }
    </ul>
  </details>
}

fn deed_text(card: MatchCard, line: HistoryLine) -> Text {
  match line.deed {
    :started => "started the match."
    :entered(number, played) => "entered game {number}: {wording.account_of(card, played)}"
    :replaced(number, played) => "replaced game {number}: {wording.account_of(card, played)}"
    :withdrew(number) => "withdrew game {number}."
    :confirmed(number) => "confirmed game {number}."
    :confirmed_several(first, last) => "confirmed {wording.games(first, last)}."
    :disputed(number) => "disputed game {number}."
    :corrected(number, played) => "corrected game {number}: {wording.account_of(card, played)}"
    :threw_out(number) => "threw out game {number}."
    :took_back(number) => "took back game {number}."
    :called_off => "called off the match."
  }
}

fn fate(line: HistoryLine, number: Int) -> Text {
  match line.deed {
    :withdrew(own) | :threw_out(own) if own == number => "It was"
    :called_off => "Game {number} was still waiting"
    else => "Game {number} went with the ruling"
  }
}

fn moved_up(line: HistoryLine) -> Text? {
  :withdrew(number) | :threw_out(number) = line.deed else return none
  count = line.aftermath.moved_up
  if count == 0 { return none }
  "{wording.games_at_start(number + 1, number + count)} became {wording.games(number, number + count - 1)}."
}

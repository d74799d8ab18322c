// Who did what in a match.
import widgets/relative_time { RelativeTime }
import ../../src/cards { MatchCard }
import ../../src/history { HistoryLine }
import ./wording

pub view HistoryList(card: MatchCard, lines: List<HistoryLine>) {
  <details class="history">
    <summary>"History"</summary>
    <p class="muted">"Only the two players and the owner can see this."</p>
    <ul class="list">
      for line in lines {
        <li>
          <div>
            <span>"{line.name} {deed_text(card, line)}"</span>
            if line.remark is some(remark) { <q>{remark}</q> }
          </div>
          <RelativeTime at={line.at} is_past={true} class="muted"/>
        </li>
      }
    </ul>
  </details>
}

fn deed_text(card: MatchCard, line: HistoryLine) -> Text {
  match line.deed {
    :started => "started the match."
    :entered(number, played) => "entered game {number}: {wording.account_of(card, played)}"
    :replaced(number, played) => "replaced game {number}: {wording.account_of(card, played)}"
    :withdrew(number) => "withdrew game {number}."
    :confirmed(number) => "confirmed game {number}."
    :confirmed_several(first, last) => "confirmed {wording.games(first, last)}."
    :disputed(number) => "disputed game {number}."
    :corrected(number, played) => "corrected game {number}: {wording.account_of(card, played)}"
    :threw_out(number) => "threw out game {number}."
    :took_back(number) => "took back game {number}."
    :called_off => "called off the match."
  }
}

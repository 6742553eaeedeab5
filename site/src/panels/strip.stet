// A mark for each move of the ride that's being reviewed.
import ../judge { Verdict }
import ../review
import ./wording { judgment }

pub view Strip() {
  <div class="strip" role="group" aria-label="The ride's moves">
    for i, move in review.moves key i {
      verdict = review.verdicts.get(i)
      <button
        class="mark plain {kind(verdict)}"
        aria-label={verdict.map(it => judgment(i + 1, move, it)) else "Move {i + 1}"}
        aria-current={if i == review.clock { "step" }}
        on.click={review.show(i)}
      >
        <small>"{i + 1}"</small>
        <b>"{sign(verdict)}"</b>
      </button>
    }
  </div>
}

table kind(verdict: Verdict?) -> Literal {
  some(:free)         => "free"
  some(:costly(_, _)) => "costly"
  some(:losing(_))    => "losing"
  some(:late)         => "late"
  none                => "unjudged"
}

// Each kind has a sign of its own, for those who can't tell the colors apart.
fn sign(verdict: Verdict?) -> Text {
  match verdict {
    some(:free) => "✓"
    some(:costly(moves, _)) => "+{moves}"
    some(:losing(_)) => "×"
    some(:late) => "–"
    none => "?"
  }
}

// The round's name, its score so far and its tip.
import ../dispatch
import ../game
import ../scores

pub view Briefing(moves: Int) {
  <div class="title">
    <hgroup>
      <p class.tighter={game.job.id.tighter_by > 0}>{dispatch.caption}</p>
      <h2>{game.job.name}</h2>
    </hgroup>
    <dl class="score">
      <div><dt>"Moves"</dt><dd>"{moves}"</dd></div>
      <div><dt>"Par"</dt><dd>"{game.job.round.par()}"</dd></div>
      if scores.best(game.job) is some(best) {
        <div><dt>"Best"</dt><dd>"{best}"</dd></div>
      }
    </dl>
  </div>
  <p class="tip">{game.job.tip}</p>
}

// The round's name, its score so far and its tip.
import ../dispatch
import ../game
import ../scores

pub view Briefing(moves: Int) {
  live caption = game.job.caption(dispatch.opened_on)

  <div class="title">
    <hgroup>
      if game.job.tighter_by == 0 {
        <p>{@caption}</p>
      } else {
        <p class="tighter">"{@caption}, tighter by {game.job.tighter_by}"</p>
      }
      <h2>{game.job.name}</h2>
    </hgroup>
    <dl class="score">
      <div><dt>"Moves"</dt><dd>"{moves}"</dd></div>
      <div><dt>"Par"</dt><dd>"{game.job.round.par()}"</dd></div>
      if scores.best(game.job) is some(best) {
        <div><dt>"Best"</dt><dd>"{best}"</dd></div>
      }
    </dl>
  </div>
  <p class="tip">{game.job.tip}</p>
}

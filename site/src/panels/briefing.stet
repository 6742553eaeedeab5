// The round's name, its score so far and its tip.
import ../game
import ../scores

pub view Briefing(moves: Int) {
  live tightness = if game.job.tighter_by > 0 { ", tighter by {game.job.tighter_by}" } else { "" }

  <div class="title">
    <hgroup>
      <p>"{game.job.caption}{@tightness}"</p>
      <h2>{game.job.name}</h2>
    </hgroup>
    <dl class="score">
      <div><dt>"Moves"</dt><dd>"{moves}"</dd></div>
      <div><dt>"Par"</dt><dd>"{game.job.round.par()}"</dd></div>
      if scores.best(game.job.name) is some(best) {
        <div><dt>"Best"</dt><dd>"{best}"</dd></div>
      }
    </dl>
  </div>
  <p class="tip">{game.job.tip}</p>
}

// The dialog for choosing a round.
import icons { Icon }
import ../dispatch
import ../game
import ../job { JobId, Source, level_job }
import ../levels { levels }
import ../picture/thumbnail { Thumbnail }
import ../round { stars_for }
import ../scores
import ./modal { Modal }
import ./star_row { StarRow }

pub view Picker(on.close) {
  fn choose(source: Source) {
    dispatch.go_to(JobId(source))
    on.close()
  }

  <Modal title="Rounds" on.close={on.close()}>
    <div class="jams">
      <button on.click={choose(dispatch.todays_jam())}>
        <Icon name={icons.calendar}/>"Today's jam"
      </button>
      <button on.click={choose(dispatch.random_jam())}>
        <Icon name={icons.dices}/>"Random jam"
      </button>
    </div>
    <div class="levels">
      for number in 1..=levels.size {
        <LevelButton number={number} on.choose={choose(:level(number))}/>
      }
    </div>
  </Modal>
}

view LevelButton(number: Int, on.choose) {
  live job = level_job(number)
  live is_current = game.job.id.source == :level(number)

  <button
    class="level plain"
    aria-current={@is_current}
    autofocus={@is_current}
    on.click={on.choose()}
  >
    <Thumbnail streets={@job.round.start.traffic.streets}/>
    <span class="name">"{number}. {@job.name}"</span>
    <StarRow stars={scores.best(@job).map(moves => stars_for(moves, @job.round.par()))}/>
  </button>
}

// The dialog for choosing a round.
import icons { Icon }
import ../dispatch
import ../game
import ../job { Source }
import ../levels { Level, levels }
import ../picture/thumbnail { Thumbnail }
import ../round { stars_for }
import ../scores
import ./modal { Modal }
import ./outcome { StarRow }

pub view Picker(on.close) {
  fn choose(source: Source) {
    dispatch.go_to(source)
    on.close()
  }

  <Modal title="Rounds" on.close={on.close()}>
    <div class="jams">
      <button on.click={choose(dispatch.todays_jam())}>
        <Icon name={icons.calendar}/>"Today's jam"
      </button>
      <button on.click={choose(dispatch.random_jam())}>
        <Icon name={icons.dices}/>"Random jam"
      </button>
    </div>
    <div class="levels">
      for i, level in levels key i {
        <LevelButton number={i + 1} level={level} on.choose={choose(:level(i + 1))}/>
      }
    </div>
  </Modal>
}

view LevelButton(number: Int, level: Level, on.choose) {
  live round = level.round()
  live is_current = game.job.source == :level(number)

  <button
    class="level plain"
    aria-current={@is_current}
    autofocus={@is_current}
    on.click={on.choose()}
  >
    <Thumbnail streets={@round.start.traffic.streets}/>
    <span class="name">"{number}. {level.name}"</span>
    <StarRow stars={scores.best(level.name).map(moves => stars_for(moves, @round.par()))}/>
  </button>
}

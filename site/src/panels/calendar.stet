// The nights of the season, grouped by how many arms are active on them.
import ../rules/game { Game }
import ../rules/season { Night }
import ../words

pub view Calendar(position: Game) {
  live nights = position.season.nights
  live rest_every = position.season.rest_every

  <div
    class="calendar"
    role="img"
    aria-label="Night {position.night} of {@nights}. An arm rests after every {words.stint(@rest_every)}."
  >
    for stint in 0..@nights.ceil_div(@rest_every) {
      <StintNights
        position={position}
        first={stint * @rest_every + 1}
        last={min((stint + 1) * @rest_every, @nights)}
      />
    }
    <div class="stint"><small>"Hatch"</small><div><span class="hatch"></span></div></div>
  </div>
}

// The nights between two rests.
view StintNights(position: Game, first: Night, last: Night) {
  <div class="stint" style.flex-grow={last - first + 1}>
    <small>{position.season.arms_on(first).with_noun("arm", "arms")}</small>
    <div>
      for night in first..=last {
        <span
          class="night"
          class.past={night <= position.nights_survived()}
          class.tonight={night == position.night}
          class.lost={night == position.night and position.phase is :robbed(_)}
        >
          "{night}"
        </span>
      }
    </div>
  </div>
}

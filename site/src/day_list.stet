// The list from which a day of the Sale is chosen.
import icons { Icon }
import widgets/dialog
import ./collection { Collection }
import ./input { ignore_held_key }
import ./sale { Day }
import ./top_bar { Candles }
import ./venues { Venue }

pub view DayList(collection: Collection, current: Venue, on.choose: Day, on.close) {
  <dialog.Dialog class="day-list" aria-label="The Spring Sale" on.close={on.close()}>
    <header>
      <hgroup>
        <h2>"The Spring Sale"</h2>
        <p>
          if collection.is_open(:sixteenth) {
            "Every day is open."
          } else {
            "Each perfect day opens one more."
          }
        </p>
      </hgroup>
      <button on.click={on.close()}>"Close"</button>
    </header>
    <ol>
      focused = if current is :day(day) { day } else { Day.first }
      for day in Day.all {
        (venue, is_open) = (Venue.day(day), collection.is_open(day))
        candles = collection.most_candles(venue)
        <li>
          <button
            class="day plain"
            aria-label={venue.name()}
            aria-description={if is_open { "{day.sign}. {candles} of 3 candles" } else { "Shut" }}
            aria-current={venue == current}
            disabled={not is_open}
            autofocus={day == focused}
            on.keydown={ignore_held_key(event)}
            on.click={on.choose(day)}
          >
            <strong>"Day {day.number()}"</strong>
            <small>{day.sign}</small>
            if is_open { <Candles lit={candles}/> } else { <Icon name={icons.lock}/> }
          </button>
        </li>
      }
    </ol>
  </dialog.Dialog>
}

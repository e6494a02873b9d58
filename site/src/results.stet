// How the ride went.
import widgets/dialog
import ./best
import ./game
import ./rules/street
import ./rules/tally { decorated, title_for }
import ./stray_presses/early_press

pub view Results() {
  live total = game.tally

  <dialog.Dialog
    class="panel"
    aria-label="The end of the street"
    on.close={if not early_press.is_waiting { game.start_tour() }}
  >
    <p class="crowned"><b class="night">{game.night.label}</b> " · The street names you"</p>
    <h2>{title_for(@total.score, game.granted.size)}</h2>
    <div class="totals">
      <p class="wishes"><b>"{game.granted.size} of {street.balconies.size}"</b> " wishes"</p>
      <p class="score"><b>{@total.score.with_commas()}</b> " points"</p>
    </div>
    <div class="bests">
      <NightRecord/>
      if best.is_new {
        <p class="best new">"Your best ride yet!"</p>
      } else if best.score > 0 {
        <p class="best">"Your best is {best.score.with_commas()}."</p>
      }
    </div>
    <dl>
      <div><dt>"Ringers"</dt><dd>"{@total.ringers}"</dd></div>
      <div><dt>"Links"</dt><dd>"{@total.links}"</dd></div>
      <div><dt>"Drapes"</dt><dd>"{@total.drapes}"</dd></div>
      <div><dt>"Longest chain"</dt><dd>"{@total.longest_chain}"</dd></div>
      <div>
        <dt>"Balconies"</dt><dd>"{decorated(game.catches).size} of {street.balconies.size}"</dd>
      </div>
    </dl>
    <button
      class="gilt"
      disabled={early_press.is_waiting}
      autofocus={not early_press.is_waiting}
      on.click={game.start_tour()}
    >
      "Stroll back down the street"
    </button>
    <button disabled={early_press.is_waiting} on.click={game.start()}>"Ride again"</button>
    <button disabled={early_press.is_waiting} on.click={game.start_next_night()}>
      "Next night"
    </button>
  </dialog.Dialog>
}

view NightRecord() {
  night = game.night.label

  if best.records.of(game.night) is some(record) {
    words = "{record.wishes_in_words()} and {record.score_in_words()}"
    if best.new_record == record {
      <p class="record new">"A new record for {night}: {words}!"</p>
    } else {
      <p class="record">"The record for {night} is {words}."</p>
    }
  } else {
    <p class="record">"{night} has no record yet."</p>
  }
}

// The first screen, which says how to play.
import icons { Icon }
import ./best
import ./game
import ./rules/catches { Kind }
import ./rules/parade { supply }
import ./rules/wishes { Night }

pub view Title() {
  <section class="title panel">
    <h1>"Beads " <small>"on the"</small> " Balcony"</h1>
    <p class="lead">
      "You have the best spot on the float, {supply} necklaces, and one street to decorate."
    </p>
    <ol>
      <li><b>"Point"</b> " at a gold-tipped post, and follow it."</li>
      <li><b>"Press and hold"</b> " to twirl a necklace."</li>
      <li><b>"Let go"</b> " as the loop opens and glows gold."</li>
    </ol>
    <dl>
      <div><dt>"Drape a rail"</dt><dd>"{Kind.drape.points()}"</dd></div>
      <div><dt>"Ring a post"</dt><dd>"{Kind.ringer.points()}"</dd></div>
      <div>
        <dt>"Grow a chain"</dt>
        <dd>"{[1, 2, 3].map(above => "{Kind.link.points(above: above)}").join(", ")}…"</dd>
      </div>
    </dl>
    <fieldset>
      <legend>
        "Grant the "
        <b>"wish"</b>
        " on each balcony's sign to earn a grander title. The wishes change every night."
      </legend>
      <div class="nights">
        for night in Night.all { <NightChoice night={night}/> }
      </div>
    </fieldset>
    <button class="gilt" autofocus on.click={game.start()}>"Start the parade"</button>
    if best.score > 0 {
      <p class="best">"Your best is {best.score.with_commas()}."</p>
    }
    <p class="keys">
      "Or aim with the arrow keys, and hold " <kbd>"Space"</kbd> ". "
      <span>"Press " <kbd>"V"</kbd> " for a purple necklace."</span>
    </p>
  </section>
}

view NightChoice(night: Night) {
  <label>
    <input
      type="radio"
      name="night"
      aria-label={night.label}
      aria-describedby="record-{night.name}"
      checked={game.night == night}
      on.change={game.choose_night(night)}
    />
    <span class="name">
      if game.night == night { <Icon class="tick" name={icons.check}/> }
      {night.label}
    </span>
    <small id="record-{night.name}">
      if best.records.of(night) is some(record) {
        <span>{record.wishes_in_words()}</span> " " <span>{record.score_in_words()}</span>
      } else {
        "No record"
      }
    </small>
  </label>
}

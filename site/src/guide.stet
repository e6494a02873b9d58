// The captions and controls of the stroll back along the street.
import icons { Icon }
import ./game
import ./rules/street
import ./rules/tally { tally_on }
import ./rules/wishes { wish_of }
import ./stage { save_picture }
import ./stroll

pub view Guide() {
  <header>
    <button class="total" title="See the results again" on.click={game.show_results()}>
      <b>{game.tally.score.with_commas()}</b> " points"
    </button>
    <button
      class="round"
      aria-label="Save a picture"
      title="Save a picture"
      on.click={await save_picture()}
    >
      <Icon name={icons.camera}/>
    </button>
    <button class="gilt" on.click={game.start()}>"Ride again"</button>
  </header>
  <section class="panel guide" aria-label="Decorated balconies">
    <button
      class="round"
      aria-label="Previous balcony"
      autofocus
      disabled={not stroll.tour.can_go_back()}
      on.click={stroll.go_back()}
    >
      <Icon name={icons.chevron_left}/>
    </button>
    <div role="status"><Caption/></div>
    <button
      class="round"
      aria-label="Next balcony"
      disabled={not stroll.tour.can_go_on()}
      on.click={stroll.go_on()}
    >
      <Icon name={icons.chevron_right}/>
    </button>
    <StreetMap/>
  </section>
}

view Caption() {
  if stroll.tour.balcony() is some(balcony) {
    here = tally_on(balcony, game.catches)
    <h2>{street.balconies[balcony].name}</h2>
    <p>"{here.in_words()} · {here.score.with_commas()} points"</p>
    is_granted = game.granted.has(balcony)
    <p class="wish">
      <i>{wish_of(game.night, balcony).words}</i> " · "
      <b class.granted={is_granted}>
        if is_granted { "Granted" } else { "Not granted" }
      </b>
    </p>
  } else {
    <h2>"Not a bead in sight"</h2>
    <p>"Nothing caught this time. Drag to look around, or ride again."</p>
  }
}

// There's a column for each house, with a button for each of its balconies.
view StreetMap() {
  <nav aria-label="The street">
    for i, balcony in street.balconies key i {
      <button
        aria-label={balcony.name}
        title={balcony.name}
        aria-current={stroll.tour.balcony() == i}
        class.upper={balcony.railing.rail == street.upper_rail}
        style.grid-column="{balcony.house + 1}"
        disabled={not stroll.tour.stops.has(i)}
        on.click={stroll.go_to(i)}
      ></button>
    }
  </nav>
}

// The picked house's card, which names all that holds it back.
import page
import ../report { Home }
import ../rules/needs
import ../rules/pilot { Way }
import ../viewing
import ./way_marks { MarkShape }
import ./wording { hours }

pub view Card(home: Home, way: Way) {
  // The card has two places, and goes to the other whenever it finds itself over its house.
  var is_aside = false
  live wanted = needs.of(home.standing, home.quarters(), home.waves, way.marks)
  live house = viewing.window.house_box(home.at)

  task keep_clear {
    restart on @house, @wanted, viewing.window

    await next_draw()
    if page.rect(".house-card") is some(card) and card.overlaps(@house) {
      @is_aside = not @is_aside
    }
  }

  <section class="panel house-card" class.aside={@is_aside} aria-label="What {home.name} needs">
    <h2>"{home.name} "<b>{hours(home.quarters())}</b></h2>
    <p>"{count_of_marks(way.marks.size)} · tightest cell {hours(way.least_quarters)}"</p>
    <p class="muted">"Its way is {way.cells.size} cells long, and {hours(way.shortfall)} short"</p>
    <ul>
      if @wanted.shallow > 0 {
        <li>
          <Sample is_screened={false}/>
          "Rake {@wanted.shallow.with_noun("shallow mark", "shallow marks")}."
        </li>
      }
      if @wanted.screened > 0 {
        <li>
          <Sample is_screened={true}/>
          "Cut {@wanted.screened.with_noun("screened mark", "screened marks")}."
        </li>
      }
      if @wanted.was_not_open_at_once { <li>"The way wasn't all open at once."</li> }
      if @wanted.waves > 0 {
        <li>"It needs shelter, and had {hours(@wanted.waves)} of waves."</li>
      }
      if awaited(@wanted.awaits_shelter, @wanted.awaits_hours) is some(what) {
        <li>"Abandoned. Its family waits for {what}."</li>
      }
    </ul>
  </section>
}

view Sample(is_screened: Bool) {
  <svg viewBox="-0.6 -0.6 1.2 1.2" aria-hidden="true"><MarkShape is_screened={is_screened}/></svg>
}

fn count_of_marks(count: Int) -> Text {
  if count == 0 { "No marks" } else { count.with_noun("mark", "marks") }
}

table awaited(shelter: Bool, reach: Bool) -> Str? {
  true  | true  => "shelter and for three hours of reach"
  true  | false => "shelter"
  false | true  => "three hours of reach"
  false | false => none
}

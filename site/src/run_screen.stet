// Where someone who is heading out ticks their stops, and is offered one more.
import ../../src/errands { ListedErrand }
import ../../src/outings
import ../../src/plan { Plan }
import ./advice { Advice, ExtraStopLink }
import ./coming_back { ComingBack }
import ./layout { Shell }
import ./route { Route }
import ./stop_picker { StopPicker }

view RunScreen() at "/run" in Shell {
  live my_plan = await Server.plan.mine()
  live under_way = await Server.outings.list()
  live claimed = claimed_by_me(@my_plan)

  <title>"Your run"</title>
  <header>
    <hgroup>
      <h1>"Your run"</h1>
      <p>"Tick the places you're already going, and claim what you'll do there."</p>
    </hgroup>
  </header>
  if @my_plan.choices.is_empty() {
    <div class="empty">
      <p>"There's nowhere to go until the organizer lists some places."</p>
      <a class="button" href="/places">"Go to the places"</a>
    </div>
  } else {
    <div class="run">
      <StopPicker my_plan={@my_plan} starts_folded={not @claimed.is_empty()}/>
      if not @my_plan.stops.is_empty() and @my_plan.extra_stop is some(stop) {
        <ExtraStopLink stop={stop}/>
      }
      <Route my_plan={@my_plan}/>
      <Advice my_plan={@my_plan}/>
      if @under_way.first_where(outing => outing.is_mine) is some(mine) {
        <ComingBack tally={mine.tally} claimed={@claimed}/>
      }
    </div>
  }
}

fn claimed_by_me(my_plan: Plan) -> List<ListedErrand> {
  my_plan.stops.flat_map(stop => stop.errands).filter(listed => listed.runner?.is_me == true)
}

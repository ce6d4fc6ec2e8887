// An errand's words, which look the same in every list.
import ../../src/errands { ListedErrand, Runner }
import ../../src/places { Place }
import ../../src/repeats { Repeat }
import ./due_dates { calendar_name, DueDate }
import ./place_icon { PlaceBadge }

pub table repeat_label(repeat: Repeat) -> Str {
  :once            => "just once"
  :weekly          => "every week"
  :every_two_weeks => "every two weeks"
  :monthly         => "every month"
}

// This is the page's side of the server's `Need.is_waiting`.
pub fn is_waiting(listed: ListedErrand) -> Bool { listed.is_ready and listed.runner is none }

// Of the errand's places, this shows those that are among `shown_places`, each after `prefix`.
pub view ErrandText(listed: ListedErrand, shown_places: [Place], prefix: Str = "") {
  live details = listed.errand.details

  <span class="errand">
    <strong>{@details.title}</strong>
    if not @details.note.is_blank() { <span class="note">{@details.note}</span> }
    <span class="facts">
      for place in shown_places if @details.place_ids.has(place.id) {
        <PlaceBadge name="{prefix}{place.details.name}" kind={place.details.kind}/>
      }
      <span>
        // This never says "today", since the device's day may not be the household's.
        if not listed.is_ready and @details.ready_from is some(day) {
          <span class="ready">"Ready from " <span class="date">{calendar_name(day)}</span></span>
        }
        <DueDate due={@details.due}/>
        if @details.repeat != :once {
          <span class="repeat">{repeat_label(@details.repeat)}</span>
        }
        <span class="author">"for {listed.author}"</span>
      </span>
    </span>
  </span>
}

pub view RunnerBadge(runner: Runner) {
  if runner.has_done_it {
    <span class="badge success runner">
      "Done by " if runner.is_me { "you" } else { {runner.name} }
    </span>
  } else {
    <span class="badge runner">
      if runner.is_me { "Your run" } else { "{runner.name}'s run" }
    </span>
  }
}

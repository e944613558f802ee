// The suggestions for joining loops, in the panel and on the floor.
import icons { Icon }
import widgets/toasts
import ./brush { Stroke }
import ./curve { units_per_spot }
import ./design_code { encode }
import ./drawing { Ghosts }
import ./loops { trace_loops }
import ./obstacles { describe_obstacle }
import ./searches { design_of, fresh_seed }
import ./studio
import ./suggestions { Suggestion }
import ./wording { describe_suggestion }

// These follow the settled design, so that no search slows a stroke down.
live suggestions = searches.suggestions_for(encode(studio.settled))
live loop_count = trace_loops(studio.settled).size

// The place in the list of the suggestion that has the pointer or the focus.
var considered: Int? = none

fn accept(suggestion: Suggestion) {
  studio.change_to(studio.settled.painted(suggestion.spot, suggestion.mark))
}

fn join_all() {
  match searches.joined(encode(studio.settled), fresh_seed()) {
    some(joined) => studio.change_to(design_of(joined))
    none => toasts.show("The search found no barriers that would join these loops.")
  }
}

pub view Advice(on.done) {
  // A changed design has other suggestions, which nobody has pointed at yet.
  task stop_considering {
    restart on studio.settled

    @considered = none
  }

  <section class="advice" tabindex="-1">
    if @loop_count == 0 {
      <p>"Set some dots with the Dots brush, and the line will find its own way round them."</p>
    } else if @loop_count == 1 {
      <p>
        "One line passes round every dot and comes home, so it can be drawn without lifting your hand."
      </p>
      <button class="primary" on.click={on.done()}>
        "Fit it to your courtyard" <Icon name={icons.arrow_right}/>
      </button>
    } else {
      <header>
        <h3>"Join the loops"</h3>
        <button class="primary small" on.click={join_all()}>
          <Icon name={icons.infinity}/>
          "Join them for me"
        </button>
      </header>
      if @suggestions.all(suggestion => suggestion.is_last_resort) {
        <p class="obstacle">
          {describe_obstacle(studio.settled, loops_with_dot: @suggestions.first()?.loop_count)}
        </p>
      }
      if not @suggestions.is_empty() {
        <ol>
          for index, suggestion in @suggestions key index {
            <li><SuggestionButton index={index} suggestion={suggestion}/></li>
          }
        </ol>
      }
    }
  </section>
}

view SuggestionButton(index: Int, suggestion: Suggestion) {
  <button
    class="suggestion"
    on.click={accept(suggestion)}
    on.pointerenter={@considered = index}
    on.pointerleave={@considered = none}
    on.focus={@considered = index}
    on.blur={@considered = none}
  >
    <b aria-hidden="true">"{index + 1}"</b>
    <span>{describe_suggestion(studio.settled, suggestion)}</span>
    <small>"leaves {suggestion.loop_count.with_noun("loop", "loops")}"</small>
  </button>
}

// Numbers the suggestions on the floor. So that a tap on a number does what it promises, only those
// that the present brush would carry out are shown, and the one that's being considered.
pub view Pointers() {
  if studio.is_brushing { return }
  for index, suggestion in @suggestions key index {
    spot = suggestion.spot
    if index == @considered {
      <g class="considered"><Ghosts design={studio.settled} spot={spot} mark={suggestion.mark}/></g>
    } else if not studio.is_moving and is_one_tap(suggestion) {
      <g class="pointer" transform="translate({spot.x * units_per_spot} {spot.y * units_per_spot})">
        <circle r="36"/>
        <text>"{index + 1}"</text>
      </g>
    }
  }
}

fn is_one_tap(suggestion: Suggestion) -> Bool {
  Stroke(studio.settled, studio.brush, suggestion.spot.position()).draft
    == studio.settled.painted(suggestion.spot, suggestion.mark)
}

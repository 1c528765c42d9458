// Help for a player who is stuck: first a sentence, and then a winning plan to trace.
import icons { Icon }
import ./game

type Shown = nothing | sentence | chalk

var shown = Shown.nothing
pub live chalk = if @shown == :chalk { game.warden } else { none }

task hide_for_new_lane {
  restart on game.lane.key

  @shown = :nothing
}

pub view Hint(sentence: Str) {
  <div class="hint">
    <p role="status">
      if @shown != :nothing { {sentence} }
    </p>
    <button
      class="ghost small"
      on.click={@shown = if @shown == :sentence { :chalk } else { :sentence }}
    >
      <Icon name={icons.lightbulb}/>
      match @shown {
        :nothing => "Ask the toad warden for a hint"
        :sentence => "Chalk out the warden's plan"
        :chalk => "Rub out the chalk"
      }
    </button>
  </div>
}

// Help for a player who is stuck: first a sentence, and then a winning plan to trace.
import icons { Icon }
import ./game

type Shown = nothing | sentence | chalk

var shown = Shown.nothing
pub live chalk = if @shown == :chalk { game.warden_plan } else { none }

task hide_for_new_lane {
  restart on game.lane.key, game.level

  @shown = :nothing
}

pub view Hint() {
  live is_chalk_next = @shown == :sentence or (@shown == :nothing and game.lane.hint is none)

  if game.warden_plan is not none {
    <div class="hint">
      <p role="status">
        if @shown != :nothing and game.lane.hint is some(hint) { {hint} }
      </p>
      <button
        class="ghost small"
        on.click={@shown = if @is_chalk_next { :chalk } else { :sentence }}
      >
        <Icon name={icons.lightbulb}/>
        if @is_chalk_next {
          "Chalk out the warden's plan"
        } else if @shown == :chalk {
          "Rub out the chalk"
        } else {
          "Ask the toad warden for a hint"
        }
      </button>
    </div>
  }
}

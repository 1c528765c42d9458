// The button that lets the toads go, and the replay's controls.
import icons { Icon }
import widgets/tabs
import ./score { Counts, Verdict }
import ./help { FieldNotes }
import ./hints { Hint }
import ./playback
import ./rules/migration { Leg }
import ./rules/replay { Replay }

pub view Results() {
  <section class="results" aria-label="Replay">
    <div class="transport">
      <PlayButton/>
      if playback.state is :under_way | :being_mended {
        <button
          on.click={
            playback.show_end_of(:homeward)
            Window.focus("play")
          }
        >
          <Icon name={icons.skip_forward}/>"Skip"
        </button>
      }
    </div>
    if playback.state.has_controls and playback.replay is some(replay) {
      <Timeline replay={replay}/>
      <Counts replay={replay}/>
    } else {
      <FieldNotes/>
    }
    <div role="status">
      if playback.state.has_controls and playback.is_judged and playback.replay is some(replay) {
        <Verdict replay={replay}/>
      }
    </div>
    <Hint/>
  </section>
}

view PlayButton() {
  <button id="play" class.primary={playback.state == :put_away} on.click={playback.play_or_pause()}>
    if playback.state == :put_away {
      <Icon name={icons.cloud_moon_rain}/>"Let the toads go"
    } else if playback.is_playing {
      <Icon name={icons.pause}/>"Pause"
    } else if playback.state == :at_end {
      <Icon name={icons.rotate_ccw}/>"Watch again"
    } else {
      <Icon name={icons.play}/>"Play"
    }
  </button>
}

view Timeline(replay: Replay) {
  <tabs.Tabs
    id="trip"
    aria-label="Trip"
    items={Leg.all}
    selected={playback.now.leg}
    on.select={playback.show_end_of(value)}
  >
    view label(leg) { {leg.title} }
  </tabs.Tabs>
  <tabs.Panel id="trip">
    <input
      type="range"
      aria-label="Time of night"
      key={playback.now.leg.name}
      max={replay.end_of(playback.now.leg).tick()}
      value={playback.now.tick()}
      on.input={playback.scrub(value)}
    />
  </tabs.Panel>
}

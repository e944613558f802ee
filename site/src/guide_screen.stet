// The screen that goes through the drawing one step at a time.
import icons { Icon }
import ./curve { path_data }
import ./drawing { Dots, Labels, Lines, Picture }
import ./guide { moves_per_picture }
import ./ornaments { Lamps }
import ./player
import ./progress { Progress }
import ./studio
import ./wording { describe_move }

pub view GuideScreen() {
  <div class="stage">
    <div class="canvas"><GuidePicture/></div>
    <Controls/>
    <Lamps are_lit={player.is_finished}/>
  </div>
  <div class="panel">
    <PresentStep/>
    <NearbySteps/>
  </div>
}

view GuidePicture() {
  live design = studio.settled
  live outline = studio.loops.map(found => path_data(@design, found.steps)).join("")

  <Picture
    id="guide"
    design={@design}
    role="img"
    aria-label="The kolam so far"
    style.--move-time="{player.move_ms}ms"
  >
    if player.is_finished {
      <Labels design={@design}/>
      <Lines design={@design} loops={studio.loops}/>
      <Dots design={@design}/>
    } else {
      <path class="to-come" d={@outline}/>
      <Progress
        design={@design}
        moves={player.moves}
        from={player.moves_done}
        to={player.moves_done + 1}
      />
    }
  </Picture>
}

view Controls() {
  <div class="toolbar">
    <div class="tray">
      <button disabled={player.moves_done == 0} on.click={player.go_to(player.moves_done - 1)}>
        <Icon name={icons.chevron_left}/>
        "Back"
      </button>
      <button class="main" on.click={player.play_or_pause()}>
        <Icon name={if player.is_playing { icons.pause } else { icons.play }}/>
        if player.is_playing { "Pause" } else { "Play" }
      </button>
      <button disabled={player.is_finished} on.click={player.go_to(player.moves_done + 1)}>
        "Next"
        <Icon name={icons.chevron_right}/>
      </button>
    </div>
    <div class="tray">
      <button aria-pressed={player.is_fast} on.click={player.switch_speed()}>
        <Icon name={icons.fast_forward}/>
        "Fast"
      </button>
    </div>
  </div>
}

view PresentStep() {
  live move = player.moves.get(player.moves_done)
  live drawn = player.moves[..player.moves_done].sum(move => move.steps.size)
  live total = player.moves.sum(move => move.steps.size)

  <section class="present">
    <h2>
      if player.is_finished {
        "Finished"
      } else {
        "Step {player.moves_done + 1} of {player.moves.size}"
      }
    </h2>
    <p class="muted">
      if @move is some(current) and studio.loops.size > 1 {
        "Loop {current.loop_index + 1} of {studio.loops.size} · "
      }
      "{@drawn} of {@total} segments drawn"
    </p>
    <input
      type="range"
      aria-label="Steps done"
      min="0"
      max={player.moves.size}
      value={player.moves_done}
      on.input={player.go_to(value)}
    />
    <p class="instruction" aria-live={if player.is_playing { "off" } else { "polite" }}>
      if @move is some(current) {
        {describe_move(studio.settled, current)}
      } else {
        "Every line is closed. Light the lamps!"
      }
    </p>
  </section>
}

// The same group of steps as share a picture in the printed guide.
view NearbySteps() {
  live first = min(player.moves_done, player.moves.size - 1) / moves_per_picture * moves_per_picture

  <section>
    <ol class="nearby" tabindex="-1">
      for index in @first..min(@first + moves_per_picture, player.moves.size) {
        move = player.moves.get(index) else continue
        <li>
          <button
            class="plain"
            aria-current={if index == player.moves_done { "step" } else { "false" }}
            on.click={player.go_to(index)}
          >
            <b>"{index + 1}"</b>
            <span>{describe_move(studio.settled, move)}</span>
          </button>
        </li>
      }
    </ol>
  </section>
}

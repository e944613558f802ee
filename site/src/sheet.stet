// The sheet to print and take to the courtyard.
import icons { Icon }
import ./courtyard_state
import ./drawing { Dots, Labels, Lines, Picture }
import ./entries { Field }
import ./figures { DotTable, Figures }
import ./guide { moves_per_picture }
import ./measures { dot_rows }
import ./player
import ./progress { Progress }
import ./studio
import ./wording { describe_move }

pub view PrintScreen() {
  live grid = studio.settled.grid

  <div class="desk">
    <button class="primary" on.click={Window.print()}>
      <Icon name={icons.printer}/>"Print this sheet"
    </button>
    <article
      class="sheet light"
      class.vast={@grid.longer_side() > 15}
      style.--columns={@grid.columns}
      style.--rows={@grid.rows}
    >
      <Overview/>
      <section>
        <h3>"First, set the dots"</h3>
        <DotTable/>
      </section>
      <section class="drawing-steps">
        <h3>"Then draw the line"</h3>
        <p class="muted">
          "Stand at the near edge, so that up is away from you. Each picture shows its own steps in red, and the earlier ones in gray."
        </p>
        <div class="pictures" class.large={11 < @grid.longer_side() <= 15}>
          for from in 0..player.moves.size by moves_per_picture { <StepPicture from={from}/> }
        </div>
      </section>
    </article>
  </div>
}

view Overview() {
  live design = studio.settled
  live courtyard = courtyard_state.courtyard
  live lengths = @courtyard.lengths()
  live counts = dot_rows(@design, @courtyard.unit, none).map(row => "{row.count}")

  <header class="overview">
    <Picture design={@design} role="img" aria-label="The finished kolam">
      <Labels design={@design}/>
      <Lines design={@design} loops={studio.loops}/>
      <Dots design={@design}/>
    </Picture>
    <div>
      <h2>"A kolam of {@design.dots().size.with_noun("dot", "dots")}"</h2>
      <p class="row-counts">{@counts.join(" · ")}</p>
      <p>
        "{studio.loops.size.with_noun("loop", "loops")} in {player.moves.size.with_noun("step", "steps")}, "
        "for a courtyard of {@lengths.width} × {@lengths.depth} {@courtyard.unit.symbol}."
      </p>
      <RefusedEntries/>
      if courtyard_state.layout is none {
        <p class="alert warning">
          "There’s no room for the dots there, so this sheet has no measurements."
        </p>
      }
      <Figures/>
    </div>
  </header>
}

view RefusedEntries() {
  if courtyard_state.refused.is_empty() { return }

  <div class="alert warning refused">
    for field in Field.all.filter(it => courtyard_state.refused.has(it)) {
      used = field.length_used(courtyard_state.courtyard, courtyard_state.layout)
      <p>"The entry for the {field.name} was refused, so this sheet uses {used}."</p>
    }
  </div>
}

view StepPicture(from: Int) {
  live to = min(from + moves_per_picture, player.moves.size)

  if from >= @to { return }
  <figure>
    <Picture design={studio.settled} role="img" aria-label="Steps {from + 1} to {@to}">
      <Progress design={studio.settled} moves={player.moves} from={from} to={@to}/>
    </Picture>
    <ol>
      for index in from..@to {
        <li>
          <b>"{index + 1} "</b><span>{describe_move(studio.settled, player.moves[index])}</span>
        </li>
      }
    </ol>
  </figure>
}

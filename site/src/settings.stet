// The choices that hold for the whole design: its symmetry, its grid's size and which way it lies.
import icons { Icon }
import ./grid { Spot }
import ./studio
import ./symmetry { Symmetry }

pub view SymmetryPicker() {
  <section class="pressed-often">
    <h3>"Symmetry"</h3>
    <div class="symmetries" role="group" aria-label="Symmetry">
      for symmetry in studio.design.symmetry.choices() {
        <button
          aria-pressed={symmetry == studio.design.symmetry}
          data-tip={
            if symmetry == :level_mirror { "Rotated, so top and bottom match" } else { none }
          }
          disabled={not studio.design.grid.allows(symmetry)}
          on.click={studio.change_to(studio.settled.with_symmetry(symmetry))}
        >
          <svg viewBox="-12 -12 24 24" aria-hidden="true"><path d={petals(symmetry)}/></svg>
          {symmetry.label}
        </button>
      }
    </div>
  </section>
}

// A lopsided petal, repeated as the symmetry would repeat it.
fn petals(symmetry: Symmetry) -> Text {
  roots = symmetry.twins(Spot { x: 1, y: -3 })
  tips = symmetry.twins(Spot { x: 1, y: -11 })
  sides = symmetry.twins(Spot { x: 7, y: -9 })
  List
    .filled_by(roots.size, i => {
      "M{roots[i].x} {roots[i].y}L{tips[i].x} {tips[i].y}L{sides[i].x} {sides[i].y}Z"
    })
    .join("")
}

pub view GridSizer() {
  live grid = studio.design.grid

  <section class="sizer pressed-often">
    <header>
      <h3>"Grid " <output>"{@grid.columns} × {@grid.rows}"</output></h3>
      <button
        class="small"
        data-tip="Turn the kolam a quarter clockwise"
        on.click={studio.rotate()}
      >
        <Icon name={icons.rotate_cw_square}/>
        "Rotate"
      </button>
    </header>
    <div class="pair">
      <div>
        "Columns"
        <ResizeButton label="Fewer columns" columns={-1}><Icon name={icons.minus}/></ResizeButton>
        <ResizeButton label="More columns" columns={1}><Icon name={icons.plus}/></ResizeButton>
      </div>
      <div>
        "Rows"
        <ResizeButton label="Fewer rows" rows={-1}><Icon name={icons.minus}/></ResizeButton>
        <ResizeButton label="More rows" rows={1}><Icon name={icons.plus}/></ResizeButton>
      </div>
    </div>
    <small class="muted">
      if studio.design.symmetry.needs_square() {
        "With {studio.design.symmetry.label}, columns and rows change together."
      } else if @grid.columns != @grid.rows {
        "Quarter turn and Four mirrors need a square grid."
      }
    </small>
  </section>
}

view ResizeButton(label: Str, columns: Int = 0, rows: Int = 0, children: view()) {
  live resized = if studio.settled.symmetry.needs_square() {
    studio.settled.resized(columns: columns + rows, rows: columns + rows)
  } else {
    studio.settled.resized(columns: columns, rows: rows)
  }

  <button
    class="icon small"
    aria-label={label}
    data-tip={label}
    disabled={@resized is none}
    on.click={studio.change_to(@resized else return)}
  >
    children()
  </button>
}

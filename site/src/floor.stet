// The floor that the design is painted on.
import ./drawing { Barriers, Dots, Labels, Lines, labeled_reach, view_box }
import ./studio

pub view Floor() {
  <svg
    id="floor"
    viewBox={view_box(labeled_reach(studio.design))}
    role="img"
    aria-label="The floor"
  >
    <Labels design={studio.design}/>
    <Barriers design={studio.design}/>
    <Lines design={studio.design} loops={studio.loops}/>
    <Dots design={studio.design}/>
  </svg>
}

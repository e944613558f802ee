// The design that's being worked on.
import ./loops { trace_loops }
import ./patterns { first_design }

pub var design = first_design()
pub live loops = trace_loops(@design)

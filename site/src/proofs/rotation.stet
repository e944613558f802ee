// Why rotating keeps the loops. The line on the turned design is the old line, turned. So each old
// loop lies within one new loop, its image. The same holds turning back, so the loops pair off, and
// neither of a pair is longer than the other.
part of loops

// A spot that's too far out for any line to reach is left where it is.
spec fn carried(spot: Spot, is_clockwise: Bool) -> Spot {
  if not (-100 < spot.x < 100 and -100 < spot.y < 100) { return spot }
  if is_clockwise { Spot { x: -spot.y, y: spot.x } } else { Spot { x: spot.y, y: -spot.x } }
}

spec fn carried_segment(segment: Segment, is_clockwise: Bool) -> Segment {
  opaque
  Segment { dot: carried(segment.dot, is_clockwise), side: turned(segment.side, is_clockwise) }
}

spec fn carried_step(step: Step, is_clockwise: Bool) -> Step {
  Step { ..step, dot: carried(step.dot, is_clockwise), exit: turned(step.exit, is_clockwise) }
}

spec fn carries_mark(from: Design, to: Design, is_clockwise: Bool, spot: Spot) -> Bool {
  opaque
  to.mark(carried(spot, is_clockwise)) == from.mark(spot)
}

// `to` is `from` after a quarter turn, and each has its loops.
spec fn is_turn(
  from: Design,
  loops: [Loop],
  to: Design,
  images: [Loop],
  is_clockwise: Bool,
) -> Bool {
  opaque
  is_tracing(from, loops)
    and is_tracing(to, images)
    and every spot: Spot { carries_mark(from, to, is_clockwise, spot) }
}

proof fn line_is_carried(from: Design, to: Design, is_clockwise: Bool, step: Step) {
  require from.has_dot(step.dot)
  require carries_mark(from, to, is_clockwise, step.end())
  require carries_mark(from, to, is_clockwise, step.neighbor())

  spec image = carried_step(step, is_clockwise)
  claim image.segment() == carried_segment(step.segment(), is_clockwise)
  claim next_step(to, image).segment()
    == carried_segment(next_step(from, step).segment(), is_clockwise)

  prove image.neighbor() == carried(step.neighbor(), is_clockwise)
  prove passage(to, image) == passage(from, step)
}

// Where a loop's step comes to lie.
spec fn segment_image(loops: [Loop], is_clockwise: Bool, i: Int, j: Int) -> Segment {
  opaque
  if 0 <= i < loops.size and 0 <= j < loops[i].steps.size {
    carried_segment(loops[i].steps[j].segment(), is_clockwise)
  } else {
    Segment { dot: Spot { x: 0, y: 0 }, side: :top }
  }
}

spec fn image_of(loops: [Loop], images: [Loop], is_clockwise: Bool, i: Int) -> Int {
  opaque
  owner(images, segment_image(loops, is_clockwise, i, 0))
}

proof fn lies_in_image(
  from: Design,
  loops: [Loop],
  to: Design,
  images: [Loop],
  is_clockwise: Bool,
  i: Int,
  j: Int,
) {
  require is_turn(from, loops, to, images, is_clockwise)
  require 0 <= i < loops.size and 0 <= j < loops[i].steps.size

  spec segment = segment_image(loops, is_clockwise, i, j)
  claim to.has_dot(segment.dot)
    and owner(images, segment) == image_of(loops, images, is_clockwise, i)

  step_is_owned(from, loops, i, j)
  prove to.has_dot(segment.dot)
  if j > 0 {
    spec step = loops[i].steps[j - 1]
    lies_in_image(from, loops, to, images, is_clockwise, i, j - 1)
    step_is_owned(from, loops, i, j - 1)
    prove loops[i].steps[j] == next_step(from, step)
    line_is_carried(from, to, is_clockwise, step)
    line_keeps_owner(to, images, carried_step(step, is_clockwise))
  }
}

// No loop has a segment twice.
proof fn has_one_place(design: Design, loops: [Loop], i: Int, j: Int) {
  require is_tracing(design, loops) and 0 <= i < loops.size and 0 <= j < loops[i].steps.size
  claim place_in(loops[i].steps, loops[i].steps[j].segment()) == j

  spec segment = loops[i].steps[j].segment()
  prove times_traced(loops, segment) <= 1
}

// The place in a loop's image at which one of its steps comes to lie.
spec fn place_image(loops: [Loop], images: [Loop], is_clockwise: Bool, i: Int, j: Int) -> Int {
  opaque
  k = image_of(loops, images, is_clockwise, i)
  if 0 <= k < images.size {
    place_in(images[k].steps, segment_image(loops, is_clockwise, i, j))
  } else {
    -1
  }
}

proof fn step_turns_back(
  from: Design,
  loops: [Loop],
  to: Design,
  images: [Loop],
  is_clockwise: Bool,
  i: Int,
  j: Int,
) {
  require is_turn(from, loops, to, images, is_clockwise)
  require 0 <= i < loops.size and 0 <= j < loops[i].steps.size

  spec k = image_of(loops, images, is_clockwise, i)
  spec place = place_image(loops, images, is_clockwise, i, j)
  claim 0 <= k < images.size and 0 <= place < images[k].steps.size
  claim segment_image(images, not is_clockwise, k, place) == loops[i].steps[j].segment()
  claim place_in(loops[i].steps, segment_image(images, not is_clockwise, k, place)) == j

  lies_in_image(from, loops, to, images, is_clockwise, i, j)
  segment_is_owned(to, images, segment_image(loops, is_clockwise, i, j))
  has_one_place(from, loops, i, j)
}

proof fn image_is_no_shorter(
  from: Design,
  loops: [Loop],
  to: Design,
  images: [Loop],
  is_clockwise: Bool,
  i: Int,
) {
  require is_turn(from, loops, to, images, is_clockwise) and 0 <= i < loops.size
  require is_turn(to, images, from, loops, not is_clockwise)

  spec k = image_of(loops, images, is_clockwise, i)
  claim 0 <= k < images.size and image_of(images, loops, not is_clockwise, k) == i
  claim loops[i].steps.size <= images[k].steps.size

  step_turns_back(from, loops, to, images, is_clockwise, i, 0)
  step_is_owned(from, loops, i, 0)
  lies_in_image(
    to,
    images,
    from,
    loops,
    not is_clockwise,
    k,
    place_image(loops, images, is_clockwise, i, 0),
  )
  prove every j in 0..loops[i].steps.size {
    place = place_image(loops, images, is_clockwise, i, j)
    0 <= place < images[k].steps.size
      and place_in(loops[i].steps, segment_image(images, not is_clockwise, k, place)) == j
  } by {
    step_turns_back(from, loops, to, images, is_clockwise, i, j)
  }

  pigeonhole_in_range(
    range_list(0, loops[i].steps.size),
    j => place_image(loops, images, is_clockwise, i, j),
    0,
    images[k].steps.size,
  )
}

// Which of the first `count` loops have this length.
spec fn numbers_of_length(loops: [Loop], length: Int, count: Int) -> [Int] {
  range_list(0, count).filter(i => 0 <= i < loops.size and loops[i].steps.size == length)
}

proof fn is_numbered(loops: [Loop], length: Int, i: Int) {
  claim numbers_of_length(loops, length, loops.size).has(i)
    == (0 <= i < loops.size and loops[i].steps.size == length)

  prove if 0 <= i < loops.size { range_list(0, loops.size)[i] == i }
}

proof fn numbers_are_counted(loops: [Loop], length: Int, count: Int) {
  require 0 <= count <= loops.size
  claim numbers_of_length(loops, length, count).size == count_of_length(loops[..count], length)

  if count > 0 { numbers_are_counted(loops, length, count - 1) }
}

// A loop's image is as long as it is, and has it for its own image.
spec fn is_paired(loops: [Loop], images: [Loop], is_clockwise: Bool, i: Int) -> Bool {
  k = image_of(loops, images, is_clockwise, i)
  0 <= i < loops.size
    and 0 <= k < images.size
    and image_of(images, loops, not is_clockwise, k) == i
    and images[k].steps.size == loops[i].steps.size
}

proof fn pairs_keep_lengths(loops: [Loop], images: [Loop], is_clockwise: Bool, length: Int) {
  require every i in 0..loops.size { is_paired(loops, images, is_clockwise, i) }
  claim count_of_length(loops, length) <= count_of_length(images, length)

  spec numbers = numbers_of_length(loops, length, loops.size)
  spec image_numbers = numbers_of_length(images, length, images.size)
  prove every i in numbers { image_numbers.has(image_of(loops, images, is_clockwise, i)) } by {
    is_numbered(loops, length, i)
  }

  pigeonhole(numbers, i => image_of(loops, images, is_clockwise, i), image_numbers)
  numbers_are_counted(loops, length, loops.size)
  numbers_are_counted(images, length, images.size)
}

proof fn has_no_fewer_images(
  from: Design,
  loops: [Loop],
  to: Design,
  images: [Loop],
  is_clockwise: Bool,
  length: Int,
) {
  require is_turn(from, loops, to, images, is_clockwise)
  require is_turn(to, images, from, loops, not is_clockwise)
  claim loops.size <= images.size
  claim count_of_length(loops, length) <= count_of_length(images, length)

  prove every i in 0..loops.size { is_paired(loops, images, is_clockwise, i) } by {
    image_is_no_shorter(from, loops, to, images, is_clockwise, i)
    image_is_no_shorter(
      to,
      images,
      from,
      loops,
      not is_clockwise,
      image_of(loops, images, is_clockwise, i),
    )
  }

  pigeonhole_in_range(
    range_list(0, loops.size),
    i => image_of(loops, images, is_clockwise, i),
    0,
    images.size,
  )
  pairs_keep_lengths(loops, images, is_clockwise, length)
}

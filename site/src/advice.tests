import test_tabs { BrowserTab, css, open_tab }
import ./brush { Brush }
import ./design { Grid, GridSize }
import ./grid { Spot }
import ./sketch { Recipe, full, rectangle }
import ./suggestions { suggest }
import ./symmetry { Symmetry }
import ./visitor {
  chosen_symmetry, counts, dab, first_suggestion, heading, link_to, saved_design, start_pattern,
  walls,
}

with test_tabs

fn loops_drawn(tab: BrowserTab) -> Int { tab.count(css("#floor .line")) }

test "each suggestion leaves as many loops as it says" {
  tab = open_tab("/")
  before = loops_drawn(tab)
  promises = tab.texts(css(".suggestion small"))
  expect promises.size == 3
  for index, promise in promises {
    tab.click(css(".advice li:nth-child({index + 1}) button"))
    expect promise == "leaves {loops_drawn(tab).with_noun("loop", "loops")}"
    expect loops_drawn(tab) < before
    expect chosen_symmetry(tab) == "Quarter turn"
    tab.click("Undo")
  }
}

test "following the suggestions ends in one loop" {
  tab = open_tab("/")
  tab.click("Clear barriers")

  // A plain diamond has one loop round its rim, and two more for each ring inside the first.
  expect heading(tab) == "7 loops" and walls(tab) == 0 and tab.is_disabled("Clear barriers")
  expect tab.count(css(".lamp.lit")) == 0
  while tab.count(first_suggestion) == 1 { tab.click(first_suggestion) }
  expect heading(tab) == "One unbroken loop" and loops_drawn(tab) == 1
  expect tab.count(css(".lamp.lit")) == 2
  tab.click("Fit it to your courtyard")
  expect tab.is_visible("Your courtyard")
}

test "a tap on a number does what that suggestion says" {
  tab = open_tab("/")
  tab.click("Clear barriers")
  expect tab.texts(first_suggestion) == ["1 Add a wall between D4 and E4 leaves 3 loops"]
  expect tab.count(css(".pointer[transform='translate(-100 -200)']"), showing: "1") == 1
  dab(tab, -1, -2)
  expect heading(tab) == "3 loops"
  tab.click("Undo")
  expect tab.count(css(".pointer")) == 3
  tab.click("Dots")
  expect tab.count(css(".pointer")) == 0
}

test "a wall to remove has no number under the dots brush, which would rub out a dot" {
  tab = open_tab("/")
  number = css(".pointer[transform='translate(100 -200)']")
  expect tab.texts(css(".suggestion span"))[1] == "Remove the wall between E4 and F4"
  expect tab.count(number) == 1
  tab.click("Dots")
  expect tab.count(number) == 0
}

test "under every brush, a tap on any number does just what its button does" {
  set_time_limit(120s)
  var brushes_tapped = Set<Brush>()
  for seed in 0..8 {
    design = Recipe {
      size: 5,
      symmetry: Symmetry.all[seed % 2],
      scatter: :heavy,
      seed: u16(seed),
    }.design()

    tab = open_tab(link_to(design), browser: "{seed}")
    for index, suggestion in suggest(design) {
      tab.click(css(".advice li:nth-child({index + 1}) button"))
      promised = saved_design(tab)
      tab.click("Undo")
      for brush in Brush.all {
        tab.click(brush.label)
        if not tab.texts(css(".pointer text")).has("{index + 1}") { continue }
        dab(tab, suggestion.spot.x, suggestion.spot.y)
        expect saved_design(tab) == promised
        tab.click("Undo")
        brushes_tapped.add(brush)
      }
    }

    tab.close()
  }

  expect brushes_tapped.size == Brush.all.size
}

test "the page joins the loops in one step, and can weave them anew" {
  tab = open_tab("/")
  before = heading(tab)
  tab.click("Join them for me")
  expect heading(tab) == "One unbroken loop" and counts(tab).starts_with("41 dots")
  tab.click("Undo")
  expect heading(tab) == before
  tab.click("Surprise me")
  expect heading(tab) == "One unbroken loop" and counts(tab).starts_with("41 dots")
}

test "when the symmetry stands in the way, the page says so" {
  tab = open_tab("/")
  tab.click("Clear barriers")
  tab.click("Four mirrors")
  tab.click(first_suggestion)
  expect tab.has_text(css(".obstacle"), "each dot on a diagonal needs a loop of its own")
  tab.click("Join them for me")
  expect heading(tab) == "5 loops"
  expect tab.is_visible("The search found no barriers that would join these loops.")
}

test "the symmetry that's offered in place of an obstacle leads to one loop" {
  design = rectangle(3, 3).with_symmetry(:quarter_turn).painted(Spot { x: 0, y: 0 }, :empty)
  tab = open_tab(link_to(design))
  for (symmetry, reason) in [
    ("Quarter turn", "no dot in the very middle"),
    ("Mirror", "along a mirror are in 2 separate runs"),
  ] {
    tab.click(symmetry)
    tab.click("Join them for me")
    expect heading(tab) == "2 loops" and tab.has_text(css(".obstacle"), reason)
    expect tab.has_text(css(".obstacle"), "For one loop, set the symmetry to “None”.")
  }

  tab.click("None")
  tab.click(first_suggestion)
  expect heading(tab) == "One unbroken loop"
}

test "a suggestion that's pointed at shows at all of its twins, until the design changes" {
  tab = open_tab("/")
  tab.hover(first_suggestion)
  expect tab.count(css(".considered path")) == 4
  expect tab.count(css(".considered path[d='M-100 -242V-158']")) == 1
  tab.click(first_suggestion)
  expect tab.count(css(".considered")) == 0
}

test "each of a hundred surprises changes the Bud's barriers, and nothing else" {
  set_time_limit(120s)
  tab = open_tab("/")
  start_pattern(tab, "Bud")
  for _ in 0..100 {
    before = saved_design(tab)
    tab.click("Surprise me")
    expect saved_design(tab) != before
    expect heading(tab) == "One unbroken loop" and counts(tab).starts_with("13 dots")
    expect chosen_symmetry(tab) == "Two mirrors"
  }
}

const no_other_weave = "The search found no other weave for these dots."

test "a single dot has no surprise, which is said, and there's nothing to undo" {
  tab = open_tab("/#3.mirror.AAAAAQAAAA")
  tab.reload()
  tab.click("Surprise me")
  expect tab.is_visible(no_other_weave) and tab.is_disabled("Undo")
}

// Small designs have few weaves, so they're the likeliest to get the same one again.
test "a surprise either changes the design or says that it found no other weave" {
  set_time_limit(120s)
  var outcomes = Set<Bool>()
  for seed in 0..3 * Symmetry.all.size {
    recipe = Recipe {
      size: GridSize(3 + seed / Symmetry.all.size),
      symmetry: Symmetry.all[seed % Symmetry.all.size],
      scatter: :heavy,
      seed: u16(seed),
    }

    if recipe.design().dots().is_empty() { continue }
    tab = open_tab(link_to(recipe.design()), browser: "{seed}")
    for _ in 0..6 {
      before = saved_design(tab)
      tab.click("Surprise me")
      is_same = saved_design(tab) == before
      expect tab.is_visible(no_other_weave) == is_same
      outcomes.add(is_same)
      if is_same { break }
    }

    tab.close()
  }

  expect outcomes.size == 2
}

test "a dot is suggested where no barrier helps, with a reason that agrees with it" {
  (code, place, dots, symmetry, reason) = each(
    (
      "5.half_turn.EREAAJABEQgAEBAAgBABGQAAEBEB",
      "C3",
      19,
      "Half turn",
      "With no dot in the very middle, this symmetry leaves at least two loops.",
    ),
    ("4.mirror.EREAEBEBAAEQAAAAAA", "B3", 12, "Mirror", "but several together can make one loop."),
  )
  tab = open_tab("/#{code}")
  expect heading(tab) == "2 loops"
  expect tab.texts(css(".suggestion")) == ["1 Add a dot at {place} leaves 1 loop"]
  expect tab.texts(css(".obstacle"))[0]
    .ends_with("{reason} A new dot, as below, leaves fewer loops and keeps the symmetry.")
  tab.click("Dots")
  expect tab.texts(css(".pointer text")) == ["1"]
  tab.click(first_suggestion)
  expect heading(tab) == "One unbroken loop" and counts(tab) == "{dots} dots · {4 * dots} segments"
  expect chosen_symmetry(tab) == symmetry
}

test "a ring of eight has no suggestion, since a dot in its middle would leave three loops" {
  tab = open_tab("/#3.quarter_turn.EQEQEAARAQ")
  expect heading(tab) == "2 loops" and tab.count(css(".suggestion")) == 0
  expect tab.texts(css(".obstacle")) == [
    "No single wall or bridge helps. With no dot in the very middle, this symmetry leaves at least two loops. For one loop, set the symmetry to “None”.",
  ]
}

test "the largest grids get their suggestions, are joined, and are woven anew" {
  set_time_limit(120s)
  (columns, rows, symmetry) =
    each((25, 25, Symmetry.quarter_turn), (25, 15, :two_mirrors), (6, 24, :mirror))
  design = full(Grid { columns: GridSize(columns), rows: GridSize(rows) }, symmetry: symmetry)
  tab = open_tab(link_to(design))
  expect tab.count(css(".suggestion")) == 3
  expect tab.texts(css(".suggestion span"))
    == suggest(design).map(it => describe_suggestion(design, it))
  for button in ["Join them for me", "Surprise me"] {
    before = saved_design(tab)
    tab.click(button)
    expect saved_design(tab) != before and heading(tab) == "One unbroken loop"
    expect counts(tab).starts_with("{columns * rows} dots")
    expect chosen_symmetry(tab) == symmetry.label
  }
}

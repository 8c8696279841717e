import ./fixtures { if_has, sketch, step }
import ./model { Stroke }

test "lines are listed from top to bottom, with their places" {
  expect lines([step("A"), if_has("bags", [step("B")]), step("C")]) == [
    Line { place: [0], entry: :screen("A") },
    Line { place: [1], entry: :branch(:has("bags")) },
    Line { place: [1, 0], entry: :screen("B") },
    Line { place: [2], entry: :screen("C") },
  ]
}

fn sample() -> List<Step> {
  [step("A"), if_has("bags", [step("B"), step("C")]), step("D")]
}

fn after_move(place: [Size], direction: Direction) -> Text {
  var steps = sample()
  _ = move(edit steps, place, direction) else return "stuck"
  sketch(steps)
}

test "a step passes a whole branch, and a branch takes its steps along" {
  expect after_move([0], :down) == "with bags (B, C), A, D"
  expect after_move([1], :down) == "A, D, with bags (B, C)"
  expect after_move([1, 1], :up) == "A, with bags (C, B), D"
}

test "a step leaves a branch at either end, and enters the one above it" {
  expect after_move([1, 0], :up) == "A, B, with bags (C), D"
  expect after_move([1, 1], :down) == "A, with bags (B), C, D"
  expect after_move([1, 0], :outward) == "A, with bags (C), B, D"
  expect after_move([2], :inward) == "A, with bags (B, C, D)"
}

test "a step can't leave the outline, or go under a screen" {
  expect after_move([0], each(:up, :inward, :outward)) == "stuck"
  expect after_move([2], :down) == "stuck" and after_move([1], :inward) == "stuck"
}

test "steps are added, removed and changed in place" {
  var steps = sample()
  insert(edit steps, lines(steps)[1].place_below(), step("A"))
  insert(edit steps, lines(steps)[0].place_below(), step("E"))
  expect sketch(steps) == "A, E, with bags (A, B, C), D"
  rename_screen(edit steps, "A", "Z")
  set_condition(edit steps, [2], :has("pet"))
  expect sketch(steps) == "Z, E, with pet (Z, B, C), D"
  remove(edit steps, [2])
  expect sketch(steps) == "Z, E, D"
}

// The model of an outline is the page that the user sees: a list of indented lines.
data Indented { depth: Int, entry: Entry, is_pinned: Bool = false }

fn page_of(steps: [Step]) -> List<Indented> {
  model.rows(steps)
    .map(row => Indented { depth: row.under.size, entry: row.entry, is_pinned: row.is_pinned })
}

// The row after a line and all that's under it.
fn end_of(page: [Indented], row: Size) -> Size {
  var end = row + 1
  while end < page.size and page[end].depth > page[row].depth { end += 1 }
  end
}

// Cuts a line out with all that's under it, and pastes it in elsewhere. Returns its new row.
fn move_on_page(edit page: List<Indented>, row: Size, direction: Direction) -> Size? {
  (depth, end) = (page[row].depth, end_of(page, row))
  above = page[..row].find_last_where(line => line.depth <= depth)
  parent = page[..row].find_last_where(line => line.depth < depth)
  rest = page[..row] + page[end..]
  (new_row, new_depth) = match direction {
    :up => (try above, page[try above].depth)
    :down if page.get(end)?.depth == depth => (end_of(rest, row), depth)
    :down | :outward => (end_of(rest, try parent), depth - 1)
    :inward if above != parent and page[try above].entry is :branch(_) => (row, depth + 1)
    :inward => return none
  }

  block = page[row..end].map(line => Indented { ..line, depth: line.depth - depth + new_depth })
  page = rest[..new_row] + block + rest[new_row..]
  new_row
}

// Makes the move in the outline and on its page, and expects every line of the two to agree.
fn check_move(edit steps: List<Step>, row: Size, direction: Direction) {
  before = lines(steps)
  var page = page_of(steps)
  new_row = move_on_page(edit page, row, direction)
  place = move(edit steps, before[row].place, direction)
  after = lines(steps)
  expect page_of(steps) == page
  expect place == new_row.map(at => after[at].place)
  expect after.has(Line { place: place else before[row].place, entry: before[row].entry })
  expect after.map(line => "{line.entry}").sorted() == before.map(line => "{line.entry}").sorted()
}

test "no move loses or duplicates a line, or disturbs the others" (
  strokes: List<Stroke>,
  moves: List<(u8, Direction)>,
) {
  var steps = model.build(strokes).steps
  if steps.is_empty() { return }
  for (choice, direction) in moves {
    check_move(edit steps, choice % lines(steps).size, direction)
  }
}

test "every line of a nested outline moves every way, and disturbs no other" {
  var steps: List<Step> = [
    step("A"),
    if_has("bags", [step("B"), if_has("pet", [step("C"), step("D"), step("E")]), step("F")]),
    if_has("minor", []),
    if_has("visa", [if_has("crew", [step("G")])]),
    step("H"),
  ]
  check_move(edit steps, each(0..13), each(Direction.all))
}

type Change = add(u8) | delete(u8) | turn_round(u8) | rename(u8) | pin(u8)

test "adding, deleting or changing a line disturbs no other" (
  strokes: List<Stroke>,
  changes: List<Change>,
) {
  var steps = model.build(strokes).steps, page = page_of(steps)
  for count, change in changes {
    if page.is_empty() { return }
    row = match change {
      :add(choice) | :delete(choice) | :turn_round(choice) | :rename(choice) | :pin(choice) =>
        choice % page.size
    }

    line = lines(steps)[row]
    name = "New {count}"
    match change {
      :add(_) => {
        insert(edit steps, line.place_below(), step(name))
        depth = page[row].depth + if line.entry is :branch(_) { 1 } else { 0 }
        page.insert(row + 1, Indented { depth, entry: :screen(name) })
      }
      :delete(_) => {
        remove(edit steps, line.place)
        page.remove_range(row, end_of(page, row))
      }
      :turn_round(_) => if line.entry is :branch(condition) {
        set_condition(edit steps, line.place, condition.opposite())
        page[row].entry = :branch(condition.opposite())
      }
      :pin(_) => if line.entry is :screen(_) {
        toggle_pin(edit steps, line.place)
        page[row].is_pinned = not page[row].is_pinned
      }
      :rename(_) => if line.entry is :screen(old_name) {
        rename_screen(edit steps, old_name, name)
        for edit other in page {
          if other.entry == line.entry { other.entry = :screen(name) }
        }
      }
    }

    expect page_of(steps) == page
  }
}

test "a line that's appended shares its neighbor's branches, from the outermost inward" {
  (bags, pet) = (Condition.has("bags"), Condition.has("pet"))
  nests: List<List<Condition>> = [
    [bags, pet],
    [bags, pet],
    [bags],
    [bags, pet],
    [pet, bags],
    [pet.opposite()],
    [],
    [bags, bags],
  ]
  var steps = List<Step>()
  for at, under in nests { append(edit steps, under, step("{at}")) }
  expect sketch(steps)
    == [
      "with bags (with pet (0, 1), 2, with pet (3)), with pet (with bags (4)), without pet (5), 6,",
      "with bags (with bags (7))",
    ].join(" ")
}

// The state of the interface, and what the user can do to it.
import ./plan { Arrangement, Plan }
import ./study { Study }

pub table Tab | title: Str {
  outline     | "Outline"
  screens     | "Screens"
  travelers   | "Travelers"
  compare     | "Compare"
}

// The position that's selected in each list. One whose list is empty is 0.
pub data Cursor { arrangement: Size = 0, line: Size = 0, screen: Size = 0, traveler: Size = 0 }

// The whole state is copied at each key, so the large parts are frozen.
pub data App {
  plan: Frozen<Plan>,
  // One for each arrangement.
  studies: List<Frozen<Study>>,
  tab: Tab = :outline,
  cursor: Cursor = Cursor {},
}

pub fn App.new(take plan: Plan) -> App { App { studies: study_all(plan), plan: Frozen.of(plan) } }

fn study_all(whole: Plan) -> List<Frozen<Study>> {
  whole.arrangements.map(arrangement => Frozen.of(Study.new(whole, arrangement)))
}

pub fn App.arrangement(self) -> read Arrangement { @plan.arrangements[@cursor.arrangement] }

pub fn App.study(self) -> Frozen<Study> { @studies[@cursor.arrangement] }

pub fn App.select_arrangement(edit self, position: Size) {
  @cursor.arrangement = position
  @keep_cursor_in_lists()
}

pub fn App.cycle_arrangement(edit self, by_places: Int) {
  @select_arrangement((@cursor.arrangement + by_places).floor_mod(@studies.size))
}

pub fn App.cycle_traveler(edit self, by_places: Int) {
  if @plan.travelers.is_empty() { return }
  @cursor.traveler = (@cursor.traveler + by_places).floor_mod(@plan.travelers.size)
}

fn App.keep_cursor_in_lists(edit self) {
  @cursor.arrangement = nearest(@cursor.arrangement, @studies.size)
  @cursor.line = nearest(@cursor.line, @study().lines.size)
  @cursor.screen = nearest(@cursor.screen, @plan.screens.size)
  @cursor.traveler = nearest(@cursor.traveler, @plan.travelers.size)
}

fn nearest(position: Size, count: Size) -> Size { min(position, max(count - 1, 0)) }

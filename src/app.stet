// The state of the interface, and what the user can do to it.
import ./forms { Form }
import ./outline { Line }
import ./plan { Arrangement, Plan, Refusal }
import ./study { Study }
import ./warnings { unmatched_traits }

pub table Tab | title: Str {
  outline     | "Outline"
  screens     | "Screens"
  travelers   | "Travelers"
  compare     | "Compare"
}

// The position that's selected in each list. One whose list is empty is 0.
pub data Cursor { arrangement: Size = 0, line: Size = 0, screen: Size = 0, traveler: Size = 0 }

// A version of the plan, and where the user was when they changed it.
pub data UndoStep { plan: Frozen<Plan>, tab: Tab, cursor: Cursor }

pub data Notice { text: Text, is_bad: Bool = false }

pub type SaveTrouble = changed_by_another | failed(Text)

// Something that the user asked for, which the view can't do because it uses no files and doesn't
// talk to the saver. editor.stet writes an export itself, and passes a W on to the saver.
pub type Request = overwrite_plan | export(may_replace: Bool)

// The whole state is copied at each key, so the large parts are frozen.
pub type App {
  pub readonly plan: Frozen<Plan>,
  // One for each arrangement.
  pub readonly studies: List<Frozen<Study>>,
  // The traits that get a warning.
  pub readonly unmatched: Frozen<Set<Text>>,
  pub tab: Tab = :outline,
  pub cursor: Cursor = Cursor {},
  pub past: List<UndoStep> = [],
  pub future: List<UndoStep> = [],
  pub save_trouble: SaveTrouble? = none,
  pub request: Request? = none,
  pub is_help_open: Bool = false,
  pub form: Form? = none,
  // The name of a file that an export would replace, while the user is asked about that.
  pub export_conflict: Text? = none,
  // This is shown until the next key.
  pub notice: Notice? = none,
}
  // No figure or warning goes stale.
  claim are_current(@studies, @plan)
  claim @unmatched.value == unmatched_traits(@plan)

spec fn are_current(studies: [Frozen<Study>], version: Plan) -> Bool {
  studies.size == version.arrangements.size and every at, arrangement in version.arrangements {
    studies[at].value == Study.new(version.screens, version.travelers, arrangement.steps)
  }
}

pub fn App.new(take plan: Plan) -> App {
  studies = plan.arrangements.map(
    arrangement => Frozen.of(Study.new(plan.screens, plan.travelers, arrangement.steps))
  )
  unmatched = Frozen.of(unmatched_traits(plan))
  App { plan: Frozen.of(plan), studies, unmatched }
}

pub fn App.arrangement(self) -> read Arrangement { @plan.arrangements[@cursor.arrangement] }

pub fn App.study(self) -> Frozen<Study> { @studies[@cursor.arrangement] }

pub fn App.line(self) -> Line? { @studies[@cursor.arrangement].lines.get(@cursor.line) }

// Those of a row's traits that get a warning.
pub fn App.unmatched_among(self, traits: [Text]) -> List<Text> {
  traits.filter(name => @unmatched.has(name))
}

pub fn App.tell(edit self, text: Str) { @notice = Notice { text } }

pub fn App.refuse(edit self, refusal: Refusal) {
  @notice = Notice { text: refusal.reason, is_bad: true }
}

// Every edit goes through here. One that's refused changes nothing.
pub fn App.change(edit self, apply: fn(edit Plan) fails Refusal) fails Refusal {
  claim if fails { identical(self, old self) }

  var draft = copy @plan.value
  apply(edit draft)
  draft.validate()
  if draft == @plan.value { return }

  @past.push(UndoStep { plan: @plan, tab: @tab, cursor: @cursor })
  @future.clear()
  @adopt(Frozen.of(draft))
}

pub fn App.undo(edit self) {
  earlier = @past.pop() else return @tell("There's nothing to undo.")
  @future.push(UndoStep { ..earlier, plan: @plan })
  @restore(earlier)
}

pub fn App.redo(edit self) {
  later = @future.pop() else return @tell("There's nothing to redo.")
  @past.push(UndoStep { ..later, plan: @plan })
  @restore(later)
}

fn App.restore(edit self, step: UndoStep) {
  (@tab, @cursor) = (step.tab, step.cursor)
  @adopt(step.plan)
}

fn App.adopt(edit self, take version: Frozen<Plan>) {
  @studies = version.arrangements.map(arrangement => @study_for(version, arrangement))
  @unmatched = Frozen.of(unmatched_traits(version))
  @plan = version
  @keep_cursor_in_lists()
}

// Most edits change one arrangement, so the others keep their studies.
fn App.study_for(self, version: Plan, arrangement: Arrangement) -> Frozen<Study> {
  has_same_parts = version.screens == @plan.screens and version.travelers == @plan.travelers
  if has_same_parts and @plan.arrangements.find(arrangement) is some(at) { return @studies[at] }
  Frozen.of(Study.new(version.screens, version.travelers, arrangement.steps))
}

pub fn App.select_arrangement(edit self, position: Size) {
  @cursor.arrangement = position
  @keep_cursor_in_lists()
}

pub fn App.cycle_arrangement(edit self, by_places: Int) {
  @select_arrangement((@cursor.arrangement + by_places).floor_mod(@studies.size))
}

pub fn App.cycle_traveler(edit self, by_places: Int) {
  if @plan.travelers.is_empty() { return }
  @cursor.traveler = (@cursor.traveler + by_places).floor_mod(@plan.travelers.size)
}

fn App.keep_cursor_in_lists(edit self) {
  @cursor.arrangement = nearest(@cursor.arrangement, @studies.size)
  @cursor.line = nearest(@cursor.line, @study().lines.size)
  @cursor.screen = nearest(@cursor.screen, @plan.screens.size)
  @cursor.traveler = nearest(@cursor.traveler, @plan.travelers.size)
}

fn nearest(position: Size, count: Size) -> Size { min(position, max(count - 1, 0)) }

// Putting another web on the desk.
part of desk

// A web that can be found again by its name, as a linked one can't.
type Findable = Source where it is not :linked(_)

// Its value in the Web menu.
pub fn Source.choice(self) -> Text {
  match self {
    :ready_made(layout) => layout.name
    :design(name) => "{shelf.prefix}{name}"
    :linked(_) => "link"
  }
}

fn source_of(choice: Str) -> Findable? {
  if choice.strip_prefix(shelf.prefix) is some(name) { return :design(name) }
  :ready_made(try Layout.from_name(choice))
}

pub action choose(choice: Text) {
  skip if running

  chosen = source_of(choice) else return
  if await may_leave_for(chosen.name()) { open(chosen) }
}

fn open_last_used() {
  last = shelf.last_used()
    .filter_map(choice => source_of(choice))
    .first_where(it => it is not :design(name) or shelf.find(name) is not none)
  if not has_unsaved_changes() { open(last else :ready_made(:eddies)) }
}

fn open(chosen: Findable) {
  match chosen {
    :ready_made(layout) => open_ready_made(layout)
    :design(name) => open_design(name)
    :linked(_) => panic("a Findable is never linked")
  }
}

fn open_ready_made(layout: Layout) {
  plan = Plan.of(layout.build().guideways()) else panic("a ready-made web breaks a rule")
  replace_web(:ready_made(layout), plan)
}

fn open_design(name: Str) {
  found = shelf.find(name) else {
    report("“{name}” has been deleted in another tab.")
    return open_ready_made(:eddies)
  }

  plan = packing.unpack(found.text)
  if plan is some(sound) and is_name(name) {
    replace_web(:design(name), sound)
    @saved = found
  } else {
    open_ready_made(:eddies)
    report_damage(found)
  }
}

// This asks nothing. A claim in app.stet has every caller make sure that nothing is unsaved, or
// else ask first.
fn replace_web(opened: Source, plan: Plan) {
  @source = opened
  @draft = Draft(plan)
  @saved = none
  @is_unsaved = false
  @openings += 1
  settings.choose_tool(if plan.guideways.is_empty() { :draw } else { :look })
  if opened is not :linked(_) { note_use() }
  list_shelf()
}

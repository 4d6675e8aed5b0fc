// The web that's open, and each change to it. A change is made and saved here at once, and the
// world catches up with it in its next frame.
import browser
import router
import shading { Vec2 }
import storage
import unicode
import widgets/dialog
import widgets/toasts
import ./draft as drafts { Draft }
import ./keep/names { blank_stem, is_name, is_taken, longest_name, numbered }
import ./keep/packing { Parcel }
import ./keep/shelf { Saved }
import ./map/layouts { Layout }
import ./map/plan as plans { Plan }
import ./settings { limits, notches }

// A linked web isn't saved. It's in the address until it becomes a design.
pub type Source = ready_made(Layout) | design(name: Text) | linked(name: Text)

// Its value in the Web menu.
pub fn Source.choice(self) -> Text {
  match self {
    :ready_made(layout) => layout.name
    :design(name) => "{shelf.prefix}{name}"
    :linked(_) => "link"
  }
}

fn Source.of(choice: Str) -> Source? {
  if choice.strip_prefix(shelf.prefix) is some(name) { return :design(name) }
  :ready_made(try Layout.from_name(choice))
}

pub fn Source.name(self) -> Text {
  match self {
    :ready_made(layout) => layout.label
    :design(name) | :linked(name) => name
  }
}

pub var source = Source.ready_made(:blank)
pub var draft = Draft(Plan())

// How many webs have been opened.
pub var openings = 0

// What the shelf has of the open design, and whether the last save failed.
var saved: Saved? = none
pub var is_unsaved = false

var shelved_names = shelf.design_names()
live other_tabs = storage.watch(shelf.prefix, on.outside_change: list_shelf())

// The open design is listed even if it isn't on the shelf.
pub live designs: List<Source> = {
  var listed = Set.of(@shelved_names.filter(name => name != @saved?.name or not @is_unsaved))
  if @source is :design(name) { listed.add(name) }
  listed.keys().sorted_by(name => unicode.name_key(name)).map(name => Source.design(name))
}

fn list_shelf() { @shelved_names = shelf.design_names() }

// Whether the web has changes of the viewer's, which would be lost with it.
pub fn has_changes() -> Bool { @is_unsaved }

task guard_changes {
  run while @is_unsaved

  await router.ask_before_leaving("Leave, and lose what you've drawn?")
}

task follow_address {
  restart on router.fragment()

  if @openings == 0 { await shelf.wait_until_whole() }
  if not router.fragment().is_empty() {
    await open_link(router.fragment())
  } else if @openings == 0 {
    open_last_used()
  }
}

fn open_link(text: Str) {
  if Parcel.unpack(text) is some(parcel)
      and notches.find(parcel.patience) is some(notch)
      and limits.first_where(it => it == parcel.limit) is some(limit) {
    if not await may_leave_for(parcel.name) { return forget_link() }
    replace_web(:linked(parcel.name), parcel.plan)
    settings.turn_dial(notch)
    settings.choose_limit(limit)
    if settings.pace is :paused { settings.choose_pace(:normal) }
  } else {
    report("This link can't be opened. It's damaged, or breaks the rules for a web.")
    if await may_leave_for(Layout.eddies.label) { open_ready_made(:eddies) } else { forget_link() }
  }
}

// An address that holds the web, its name, the dial's setting and the longest train.
pub fn link() -> Text {
  parcel = Parcel {
    name: @source.name(),
    patience: u16(settings.patience),
    limit: u16(settings.limit),
    plan: @draft.plan,
  }

  "{window.origin}{router.url.cut('#').0}#{parcel.pack()}"
}

fn forget_link() {
  (address, fragment) = router.url.cut('#')
  if fragment is not none and Href.on_this_site(address) is some(bare) { router.replace(bare) }
}

fn open_last_used() {
  last = shelf.last_used()
    .filter_map(choice => Source.of(choice))
    .first_where(it => it is not :design(name) or shelf.find(name) is not none)
  if not has_changes() { open(last else :ready_made(:eddies)) }
}

pub action choose(choice: Text) {
  skip if running

  chosen = Source.of(choice) else return
  if await may_leave_for(chosen.name()) { open(chosen) }
}

fn may_leave_for(name: Str) -> Bool {
  if not has_changes() { return true }
  await dialog.confirm(
    "Throw away your changes?",
    detail: "What you've drawn and erased will be lost if you go to {name}.",
    accept: "Throw away",
    decline: "Keep them",
    is_destructive: true,
  )
}

fn open(chosen: Source) {
  match chosen {
    :ready_made(layout) => open_ready_made(layout)
    :design(name) => open_design(name)
    :linked(_) => {}
  }
}

fn open_ready_made(layout: Layout) {
  plan = Plan.of(layout.build().guideways()) else panic("a ready-made web breaks a rule")
  replace_web(:ready_made(layout), plan)
}

fn open_design(name: Str) {
  found = shelf.find(name) else {
    report("“{name}” has been deleted in another tab.")
    return open_ready_made(:eddies)
  }

  plan = packing.unpack(found.text)
  if plan is some(sound) and is_name(name) {
    replace_web(:design(name), sound)
    @saved = found
  } else {
    open_ready_made(:eddies)
    report_damage(found)
  }
}

// A design that can't be opened has no other way off the menu.
action report_damage(damaged: Saved) {
  restart if running

  message = "“{damaged.name}” can't be opened. It's damaged, or breaks the rules for a web."
  if not await toasts.show_with_button(message, "Delete it", kind: :error, duration: 20s) { return }
  if await agrees_to_delete(damaged.name) { discard(damaged) }
}

fn report(problem: Str) { toasts.show(problem, kind: :error, duration: 20s) }

pub fn replace_web(opened: Source, plan: Plan) {
  @source = opened
  @draft = Draft(plan)
  @saved = none
  @is_unsaved = false
  @openings += 1
  settings.choose_tool(if plan.guideways.is_empty() { :draw } else { :look })
  if opened is not :linked(_) { note_use() }
  list_shelf()
}

// A reload will show the web that's open.
fn note_use() {
  shelf.note_use(@source.choice())
  forget_link()
}

pub fn draw(stroke: [Vec2]) {
  match @draft.draw(stroke) {
    :whole => {}
    :piece_left_out =>
      toasts.show("A piece of your line was left out, as there's no room for its junctions.")
    :map_full => toasts.show("This map is full. Erase some guideways to make room.")
  }
}

pub fn erase(from: Vec2, to: Vec2, radius: F32) { @draft.erase([from, to], radius) }

pub fn end_step() {
  if @draft.end_step() { save() }
}

pub fn give_up_step() { @draft.give_up_step() }

// The draft would end a drag's step itself, but wouldn't say so. It's ended here first so that it's
// saved like any other, as it has to be when Redo then finds nothing to redo.
pub fn undo() {
  end_step()
  if @draft.undo() { save() }
}

pub fn redo() {
  end_step()
  if @draft.redo() { save() }
}

// A web that isn't a design yet becomes one.
fn save() {
  save_as(match @source {
    :ready_made(:blank) => numbered(blank_stem, shelf.taken_names())
    else => @source.name()
  })
}

// A drag that's under way is left out, since it may yet be given up.
fn save_as(wanted: Str) {
  before = @source.name()
  receipt = shelf.save(wanted, packing.pack(@draft.settled.value), @saved)
  @source = :design(receipt.name)
  @saved = receipt.saved
  @is_unsaved = not receipt.is_saved
  if receipt.is_saved { note_use() }
  list_shelf()

  if receipt.is_overtaken {
    outcome = if receipt.is_saved { "has been saved as" } else { "is now called" }
    toasts.show(
      "Another tab has changed or deleted “{before}”, so this {outcome} “{receipt.name}”.",
      kind: :warning,
      duration: 20s,
    )
  }
}

// Returns what's wrong with the name, if it's refused.
pub fn rename(typed: Str) -> Text? {
  name = unicode.trim(typed)
  if name == @source.name() { return none }
  if not is_name(name) { return "A name has 1 to {longest_name} characters." }

  // Its own name may be given other capitals.
  if is_taken(name, shelf.taken_names(besides: @saved?.name)) {
    return "There's already a web called “{name}”."
  }

  save_as(name)
  none
}

// The copy is the one that's then open, and the pods run on.
pub fn duplicate() {
  if @source is :design(name) {
    copy_name = numbered(name, shelf.taken_names() + [name])
    @saved = none
    save_as(copy_name)
  } else {
    save()
  }
}

pub action delete() {
  skip if running

  opening = @openings
  if not await agrees_to_delete(@source.name()) or @openings != opening { return }
  if @saved is some(it) { discard(it) }
  open_ready_made(:eddies)
}

fn agrees_to_delete(name: Str) -> Bool {
  await dialog.confirm(
    "Delete “{name}”?",
    detail: "This can't be undone.",
    accept: "Delete",
    decline: "Keep it",
    is_destructive: true,
  )
}

pub fn discard(design: Saved) {
  if not shelf.remove(design) {
    toasts.show("“{design.name}” has been kept, since another tab has changed it.", kind: :warning)
  }

  list_shelf()
}

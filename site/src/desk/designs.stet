// The list of designs, and renaming, duplicating and deleting the one that's open.
part of desk

var shelved_names = shelf.design_names()
live other_tabs = storage.watch(shelf.prefix, on.outside_change: list_shelf())

// The open design is listed even if it isn't on the shelf.
pub live designs: List<Source> = {
  var listed = Set.of(@shelved_names.filter(name => name != @saved?.name or not @is_unsaved))
  if @source is :design(name) { listed.add(name) }
  listed.keys().sorted_by(name => unicode.name_key(name)).map(name => Source.design(name))
}

fn list_shelf() { @shelved_names = shelf.design_names() }

// Returns what's wrong with the name, if it's refused.
pub fn rename(typed: Str) -> Text? {
  name = unicode.trim(typed)
  if name == @source.name() { return none }
  if not is_name(name) { return "A name has 1 to {longest_name} characters." }

  // Its own name may be given other capitals.
  if is_taken(name, shelf.taken_names(besides: @saved?.name)) {
    return "There's already a web called “{name}”."
  }

  save_as(name)
  none
}

// The copy is the one that's then open, and the pods run on.
pub fn duplicate() {
  if @source is :design(name) {
    copy_name = numbered(name, shelf.taken_names() + [name])
    @saved = none
    save_as(copy_name)
  } else {
    save()
  }
}

pub action delete() {
  skip if running

  opening = @openings
  if not await agrees_to_delete(@source.name()) or @openings != opening { return }
  if @saved is some(it) { discard(it) }
  open_ready_made(:eddies)
}

// This asks nothing. A claim in app.stet has every caller ask first.
fn discard(design: Saved) {
  if not shelf.remove(design) {
    toasts.show("“{design.name}” has been kept, since another tab has changed it.", kind: :warning)
  }

  list_shelf()
}

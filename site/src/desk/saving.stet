// Saving the web that's open.
part of desk

// What the shelf has of the open design, and whether the last save failed.
var saved: Saved? = none
pub var is_unsaved = false

// This is a function so that a claim in app.stet can say that it was asked, as it can't of a var.
fn has_unsaved_changes() -> Bool { @is_unsaved }

task guard_changes {
  run while @is_unsaved

  await router.ask_before_leaving("Leave, and lose what you've drawn?")
}

// A web that isn't a design yet becomes one.
fn save() {
  save_as(match @source {
    :ready_made(:blank) => numbered(blank_stem, shelf.taken_names())
    else => @source.name()
  })
}

// A drag that's under way is left out, since it may yet be given up.
fn save_as(wanted: Str) {
  before = @source.name()
  receipt = shelf.save(wanted, packing.pack(@draft.settled.value), @saved)
  @source = :design(receipt.name)
  @saved = receipt.saved
  @is_unsaved = not receipt.is_saved
  if receipt.is_saved { note_use() }
  list_shelf()

  if receipt.is_overtaken {
    outcome = if receipt.is_saved { "has been saved as" } else { "is now called" }
    toasts.show(
      "Another tab has changed or deleted “{before}”, so this {outcome} “{receipt.name}”.",
      kind: :warning,
      duration: 20s,
    )
  }
}

// A reload will show the web that's open.
fn note_use() {
  shelf.note_use(@source.choice())
  forget_link()
}

// What the desk asks and tells the viewer.
part of desk

fn may_leave_for(name: Str) -> Bool {
  if not has_unsaved_changes() { return true }
  await dialog.confirm(
    "Throw away your changes?",
    detail: "What you've drawn and erased will be lost if you go to {name}.",
    accept: "Throw away",
    decline: "Keep them",
    is_destructive: true,
  )
}

fn agrees_to_delete(name: Str) -> Bool {
  await dialog.confirm(
    "Delete “{name}”?",
    detail: "This can't be undone.",
    accept: "Delete",
    decline: "Keep it",
    is_destructive: true,
  )
}

fn report(problem: Str) { toasts.show(problem, kind: :error, duration: 20s) }

// A design that can't be opened has no other way off the menu.
action report_damage(damaged: Saved) {
  restart if running

  message = "“{damaged.name}” can't be opened. It's damaged, or breaks the rules for a web."
  if not await toasts.show_with_button(message, "Delete it", kind: :error, duration: 20s) { return }
  if await agrees_to_delete(damaged.name) { discard(damaged) }
}

// The address, which can hold a web.
part of desk

// An address that holds the web, its name, the dial's setting and the longest train.
pub fn link() -> Text {
  parcel = Parcel {
    name: @source.name(),
    patience: u16(settings.patience),
    limit: u16(settings.limit),
    plan: @draft.plan,
  }

  "{window.origin}{router.url.cut('#').0}#{parcel.pack()}"
}

task follow_address {
  restart on router.fragment()

  if @openings == 0 { await shelf.wait_until_whole() }
  if not router.fragment().is_empty() {
    await open_link(router.fragment())
  } else if @openings == 0 {
    open_last_used()
  }
}

fn open_link(text: Str) {
  if Parcel.unpack(text) is some(parcel)
      and notches.find(parcel.patience) is some(notch)
      and limits.first_where(it => it == parcel.limit) is some(limit) {
    if not await may_leave_for(parcel.name) { return forget_link() }
    replace_web(:linked(parcel.name), parcel.plan)
    settings.turn_dial(notch)
    settings.choose_limit(limit)
    if settings.pace is :paused { settings.choose_pace(:normal) }
  } else {
    report("This link can't be opened. It's damaged, or breaks the rules for a web.")
    if await may_leave_for(Layout.eddies.label) { open_ready_made(:eddies) } else { forget_link() }
  }
}

fn forget_link() {
  (address, fragment) = router.url.cut('#')
  if fragment is not none and Href.on_this_site(address) is some(bare) { router.replace(bare) }
}

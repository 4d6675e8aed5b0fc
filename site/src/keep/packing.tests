import random
import shading { vec2 }
import ../draft { Draft }
import ../map/layouts { Layout, half_size }
import ../map/samples { grid_plan, random_stroke, rungs, straight }

fn survives(parcel: Parcel) -> Bool {
  var passed = copy parcel
  for _ in 0..10 { passed = Parcel.unpack(passed.pack()) else return false }

  passed == parcel and unpack(pack(parcel.plan)) == parcel.plan
}

test "each ready-made web survives being saved, and being linked ten times" {
  set_time_limit(120s)
  layout = each(Layout.all)
  plan = Plan.of(layout.build().guideways()) else panic("it breaks a rule")
  expect survives(Parcel { name: layout.label, patience: 600, limit: 160, plan })
}

test "so does a full map of scribbles" {
  set_time_limit(600s)
  var draft = Draft(Plan()), rng = random.new(1)
  while draft.plan.guideways.size < 2000 {
    (x, y) = rng.float32_pair()
    draft.draw(random_stroke(edit rng).map(it => it + (vec2(x, y) * 2 - 1) * half_size))
  }

  parcel = Parcel { name: "Scribbles", patience: 0, limit: 160, plan: draft.plan }
  expect survives(parcel) and parcel.pack().size < 54_000
}

test "so does any limit" (limit: u16) {
  expect survives(Parcel { name: "Harbor", patience: 120, limit, plan: Plan() })
}

test "so does any name" {
  name: Text = each("Łódź <b>&#", "%41 +/?", "🚃".repeat(40))
  expect survives(Parcel { name, patience: 120, limit: 160, plan: grid_plan() })
}

// People have these in their browsers and their mail, so they have to go on opening.
test "what the first version wrote still opens" {
  plan = Plan.of(Set.of([Guideway(vec2(-100, 0), vec2(100, 50), 0.5)])) else panic("no plan")
  expect unpack("AcLIAAAAAAAAQsgAAEJIAAA_AAAA54cLfQ") == plan
  expect Parcel.unpack("AQB4AAZIYXJib3LCyAAAAAAAAELIAABCSAAAPwAAAJNxkgE")
    == Parcel { name: "Harbor", patience: 120, limit: 160, plan }
}

test "a link that holds the longest train opens, and a design is written as it always was" {
  plan = Plan.of(Set.of([Guideway(vec2(-100, 0), vec2(100, 50), 0.5)])) else panic("no plan")
  expect pack(plan) == "AcLIAAAAAAAAQsgAAEJIAAA_AAAA54cLfQ"
  expect Parcel.unpack("AgAQAHgABkhhcmJvcsLIAAAAAAAAQsgAAEJIAAA_AAAADXhAGw")
    == Parcel { name: "Harbor", patience: 120, limit: 16, plan }
}

test "a link or a design that's cut short, or has any character changed, is refused" {
  set_time_limit(120s)
  (link, design) = (
    Parcel { name: "Harbor", patience: 120, limit: 160, plan: grid_plan() }.pack(),
    pack(grid_plan()),
  )
  for at in 0..link.size {
    expect Parcel.unpack(link[..at]) is none and Parcel.unpack(changed(link, at)) is none
  }

  for at in 0..design.size {
    expect unpack(design[..at]) is none and unpack(changed(design, at)) is none
  }
}

fn changed(text: Str, at: Int) -> Text {
  "{text[..at]}{if text[at] == 'A' { "B" } else { "A" }}{text[at + 1..]}"
}

test "a well-formed link is refused if its web or its name breaks a rule" {
  set_time_limit(120s)
  across = straight(-100, 0, 100, 0)
  expect Parcel.unpack(pack_link("Rungs", 0, 160, rungs(2000))) is not none
  broken: List<List<Guideway>> = [
    rungs(2001),
    [across, straight(110, 0, 300, 0)],
    [across, straight(0, -100, 0, 100)],
    [across, across],
  ]

  for guideways in broken {
    expect Parcel.unpack(pack_link("Harbor", 0, 160, guideways)) is none
  }

  for name in ["", " Harbor", "a".repeat(41)] {
    expect Parcel.unpack(pack_link(name, 0, 160, [across])) is none
  }
}

test "whatever is sealed, it's refused or else it packs the same again" (contents: List<u8>) {
  (design, link) = (seal(design_version, contents), seal(link_version, contents))
  expect (unpack(design).map(plan => pack(plan)) else design) == design
  expect (Parcel.unpack(link).map(parcel => parcel.pack()) else link) == link

  // An old link is packed again as a new one, with a limit of 160.
  old_link = seal(old_link_version, contents)
  renewed = seal(link_version, concat([[0, 160], contents]))
  expect (Parcel.unpack(old_link).map(parcel => parcel.pack()) else renewed) == renewed
}

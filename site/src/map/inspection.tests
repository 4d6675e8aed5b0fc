// Looks at a finished web from outside, with none of the code that decides where to build.
import shading { Vec2 }
import ./web { Link, Web }

// One link of each open guideway, leaving out the links before `first`.
pub fn guideways_of(web: Web, first: Size = 0) -> List<Link> {
  web.links[first..].filter(link => link.is_open() and link.from < link.to)
}

// Points along a link, about five cells apart.
pub fn outline(link: Link) -> List<Vec2> {
  steps = link.cells / 5
  List.filled_by(steps + 1, k => link.arc.point(link.arc.length * F32(k) / F32(steps)))
}

// Where two lines cross, if each goes straight from point to point.
pub fn intersections(one: [Vec2], other: [Vec2]) -> List<Vec2> {
  var found = List<Vec2>()
  for i in 1..one.size {
    (start, along) = (one[i - 1], one[i] - one[i - 1])
    for j in 1..other.size {
      (before, after) = (along.cross(other[j - 1] - start), along.cross(other[j] - start))
      if (before < 0) == (after < 0) { continue }
      place = other[j - 1].mix(other[j], before / (before - after))
      if -0.001 <= (place - start).dot(along) / along.dot(along) <= 1.001 { found.push(place) }
    }
  }

  found
}

// Where an open guideway from link `first` on crosses another, away from any junction of both.
pub fn unjoined_crossings(web: Web, first: Size = 0) -> List<Vec2> {
  var found = List<Vec2>()
  all = guideways_of(web)
  for k in all.size - guideways_of(web, first).size..all.size {
    one = all[k]
    for other in all[..k] {
      apart = (one.arc.middle - other.arc.middle).length()
      if apart > (one.arc.length + other.arc.length) / 2 { continue }
      common = [one.from, one.to].filter(end => end == other.from or end == other.to)
      for place in intersections(outline(one), outline(other)) {
        if common.all(end => (web.junctions[end].at - place).length() > 1) { found.push(place) }
      }
    }
  }

  found
}

// For each junction, the first one that open guideways connect it to.
pub fn networks(web: Web) -> List<Int> {
  var numbers = List.filled_by(web.junctions.size, k => k), is_settled = false
  while not is_settled {
    is_settled = true
    for link in web.links {
      if link.is_open() and numbers[link.from] < numbers[link.to] {
        (numbers[link.to], is_settled) = (numbers[link.from], false)
      }
    }
  }

  numbers
}

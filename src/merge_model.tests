// A slow, plain merge, written from the rules in NOTES.md. Like `model`, it imports none of the
// program. Keep it that way.
import ./model { Place, Setting }

// The lines on each side of a conflict, at any depth, sorted.
pub data Dispute { router: List<Text>, mine: List<Text> }

// `held` is the merged settings, with each conflict settled for the same side.
pub data Merge { keeps_mine: Bool, held: List<Setting> = [], disputes: List<Dispute> = [] }

pub fn Merge.section(edit self, path: [Text], base: [Setting], router: [Setting], mine: [Setting]) {
  var places = Set<Place>()
  for setting in base + router + mine {
    if setting.place.path == path and places.add(setting.place) {
      was = lines_at(base, setting)
      (in_router, in_mine) = (lines_at(router, setting), lines_at(mine, setting))
      match setting.rule.kind {
        :section if not in_router.is_empty() and not in_mine.is_empty() => {
          @held.push(setting)
          @section(setting.inner_path(), under_header(base, setting), router, mine)
        }
        :ordered => @list(was, in_router, in_mine)
        else => @setting(was, in_router, in_mine)
      }
    }
  }
}

// Puts the lines of the section that `header` replaces, if there's one, under that header.
fn under_header(base: [Setting], header: Setting) -> List<Setting> {
  was = base.first_where(other => other.is_rival_of(header)) else return base
  var moved = copy base
  for edit line in moved {
    if line.place.path.starts_with(was.inner_path()) {
      line.place.path[was.place.path.size] = header.text
    }
  }

  moved
}

// A version's lines in the same place as `like`, with all that's inside them.
fn lines_at(version: [Setting], like: Setting) -> List<Setting> {
  version.filter(
    other => other.place == like.place or other.place.path.starts_with(like.inner_path())
  )
}

fn Merge.list(edit self, base: [Setting], router: [Setting], mine: [Setting]) {
  versions = [texts(base), texts(router), texts(mine)]
  fixed = texts(base).filter(text => versions.all(lines => lines.count(line => line == text) == 1))
  var is_whole = versions.any(lines => lines.filter(line => fixed.has(line)) != fixed)
  for one in 0..=fixed.size {
    for other in 0..one {
      lines = [base, router, mine].flat_map(version => texts(stretch(version, fixed, one)))
      others = [base, router, mine].flat_map(version => texts(stretch(version, fixed, other)))
      if lines.any(line => others.has(line)) { is_whole = true }
    }
  }

  if is_whole { return @setting(base, router, mine) }
  for at in 0..=fixed.size {
    @setting(stretch(base, fixed, at), stretch(router, fixed, at), stretch(mine, fixed, at))
    @held.append(base.filter(setting => fixed.get(at) == setting.text))
  }
}

// The other lines that have `count` fixed ones above them.
fn stretch(list: [Setting], fixed: [Text], count: Int) -> List<Setting> {
  var found = List<Setting>()
  for at, setting in list {
    above = list[..at].count(other => fixed.has(other.text))
    if above == count and not fixed.has(setting.text) { found.push(setting) }
  }

  found
}

fn Merge.setting(edit self, base: [Setting], router: [Setting], mine: [Setting]) {
  (router_changed, mine_changed) = (state(router) != state(base), state(mine) != state(base))
  if router_changed and mine_changed and state(router) != state(mine) {
    @disputes.push(Dispute { router: texts(router).sorted(), mine: texts(mine).sorted() })
    @held.extend(if @keeps_mine { mine } else { router })
  } else {
    @held.extend(if router_changed { router } else { mine })
  }
}

pub fn state(held: [Setting]) -> Map<Place, List<Text>> {
  model.Router { rules: [], held }.settings()
}

fn texts(held: [Setting]) -> List<Text> { held.map(setting => copy setting.text) }

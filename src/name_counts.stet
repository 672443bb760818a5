// The simulated router's record of which objects exist, and which are in use.
import ./pattern { Object }
import ./router { Reason }
import ./rules { Line }

// How many lines define each object, and how many use it.
pub type Names { definitions: Map<Object, Int> = Map(), users: Map<Object, Int> = Map() }

pub type Mention = definition(Object) | use(Object)

pub spec fn mentions(line: Line, mention: Mention) -> Int {
  claim result >= 0

  match mention {
    :definition(object) => if line.defines == object { 1 } else { 0 }
    :use(object) => line.needs.count_of(object)
  }
}

pub spec fn Names.tally(self, mention: Mention) -> Int {
  match mention {
    :definition(object) => @definitions.get(object) else 0
    :use(object) => @users.get(object) else 0
  }
}

spec fn Names.lacks(self, object: Object) -> Bool {
  @tally(:use(object)) > 0 and @tally(:definition(object)) <= 0
}

pub spec fn Names.lacks_no_more_than(self, earlier: Names) -> Bool {
  every object: Object { not @lacks(object) or earlier.lacks(object) }
}

pub fn Names.of(lines: [Frozen<Line>]) -> Names {
  claim every mention: Mention {
    result.tally(mention) == lines.sum(line => mentions(line, mention))
  }

  var names = Names {}
  names.count_all(lines, 1)
  names
}

pub fn Names.admit(edit self, line: Frozen<Line>) {
  // A line is accepted just when all that it names was there before it.
  claim succeeds == every object in line.needs { (old self).is_defined(object) }
  claim if succeeds {
    every mention: Mention {
      @tally(mention) == (old self).tally(mention) + mentions(line, mention)
    }
  }

  claim if succeeds { @lacks_no_more_than(old self) }

  for object in line.needs {
    if not @is_defined(object) { fail Reason.undefined(object) }
  }

  @count(line, 1)
}

pub fn Names.release(edit self, removed: [Frozen<Line>]) {
  // A removal is refused just when it takes the last definition of an object that's still in use.
  claim fails == any line in removed { line.defines is some(object) and @lacks(object) }
  claim every mention: Mention {
    @tally(mention) == (old self).tally(mention) - removed.sum(line => mentions(line, mention))
  }

  claim if succeeds { @lacks_no_more_than(old self) }

  @count_all(removed, -1)
  for line in removed {
    if line.defines is some(object) and @is_used(object) and not @is_defined(object) {
      fail Reason.in_use(object)
    }
  }
}

fn Names.is_defined(self, object: Object) -> Bool { (@definitions.get(object) else 0) > 0 }

fn Names.is_used(self, object: Object) -> Bool { (@users.get(object) else 0) > 0 }

fn Names.count_all(edit self, lines: [Frozen<Line>], change: Int) {
  claim every mention: Mention {
    @tally(mention)
      == (old self).tally(mention) + change * lines.sum(line => mentions(line, mention))
  }

  for line in lines { @count(line, change) }
}

fn Names.count(edit self, line: Frozen<Line>, change: Int) {
  claim every mention: Mention {
    @tally(mention) == (old self).tally(mention) + change * mentions(line, mention)
  }

  if line.defines is some(object) { @definitions.get_or_insert(object, 0) += change }
  for done, object in line.needs {
    invariant every other: Object {
      @tally(:use(other))
        == (old self).tally(:use(other)) + change * line.needs[..done].count_of(other)
    }

    @users.get_or_insert(object, 0) += change
  }
}

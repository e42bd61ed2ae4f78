// The values that there are to try for each part.
part of search

// Each part stays as it came in, or has a value that a bundle chose. The value it came with is
// listed and guessed first, since it needs no bundle whose other choices might get in the way.
fn Search.all_values(self) -> Domains {
  claim every build: Choices {
    if is_made_of(build, @start, @bundles) { is_within(build, result) }
  }

  offered = offered_values(@bundles, _ => true)
  names = @start.keys() + offered.keys()
  var values = Map<Text, Set<Value?>>()
  for at, part in names {
    invariant every name, _ in values { names[..at].has(name) }
    invariant every name in names[..at] {
      is_offered(name, @start.get(name), values) and every each: Value? {
        if is_offered(name, each, offered) { is_offered(name, each, values) }
      }
    }

    var all = Set.of([@start.get(part)])
    if offered.get(part) is some(others) { all.add_all(others) }
    values[part] = all
  }

  prove every name: Text {
    if @start.has(name) or values.has(name) { is_offered(name, @start.get(name), values) }
  }

  prove every build: Choices {
    if is_made_of(build, @start, @bundles) {
      every name: Text {
        build.get(name) == @start.get(name) or is_offered(name, build.get(name), values)
      }
    }
  }

  Domains { values, changed: Set.of(offered.keys()) }
}

// The values that some of the bundles choose for each part.
fn offered_values(bundles: [Bundle], is_counted: fn(Choices) -> Bool) -> Map<Text, Set<Value?>> {
  claim every bundle in bundles {
    if is_counted(bundle.choices) {
      every part, value in bundle.choices { is_offered(part, value, result) }
    }
  }

  var offered = Map<Text, Set<Value?>>()
  for at, bundle in bundles {
    invariant every done in bundles[..at] {
      if is_counted(done.choices) {
        every part, value in done.choices { is_offered(part, value, offered) }
      }
    }

    if not is_counted(bundle.choices) { continue }
    spec before = offered
    for part, value in bundle.choices {
      invariant every name: Text {
        every each: Value? {
          if is_offered(name, each, before) { is_offered(name, each, offered) }
        }
      }

      invariant every done, its_value in bundle.choices {
        _rest.has(done) or is_offered(done, its_value, offered)
      }

      offered.get_or_insert(part, Set()).add(value)
    }
  }

  offered
}

spec fn is_offered(part: Text, value: Value?, offered: Map<Text, Set<Value?>>) -> Bool {
  offered.get(part) is some(values) and values.has(value)
}

// Why `expand` finds all that a call reaches, and nothing else.
part of routing

spec fn has_template(found: [Found], template: Template) -> Bool {
  any one in found { one.template == template }
}

spec fn is_done(target: Target, found: [Found], is_expanded: [Bool]) -> Bool {
  match target {
    :template(template) => has_template(found, template)
    :name(position) => position < is_expanded.size and is_expanded[position]
  }
}

spec fn is_waiting(target: Target, queue: [Step]) -> Bool {
  any step in queue { step.target == target }
}

spec fn is_covered(target: Target, found: [Found], is_expanded: [Bool], queue: [Step]) -> Bool {
  is_done(target, found, is_expanded) or is_waiting(target, queue)
}

// The dialed name is done, and so is all that an expanded name leads to.
spec fn is_finished(call: Call, found: [Found], is_expanded: [Bool]) -> Bool {
  is_expanded.size == call.directory.entries.size
    and is_done(:name(call.start), found, is_expanded)
    and every position in 0..call.directory.entries.size {
      every target: Target {
        if is_expanded[position] and call.directory.entries[position].leads_to(target, call.now) {
          is_done(target, found, is_expanded)
        }
      }
    }
}

proof fn reaches_start(call: Call) { claim call.reaches(:name(call.start)) }

proof fn reaches_next(call: Call, position: Size) {
  require position < call.directory.entries.size, call.reaches(:name(position))
  claim every target: Target {
    if call.directory.entries[position].leads_to(target, call.now) { call.reaches(target) }
  }

  prove every hops: Hops {
    every target: Target {
      if call.reaches_within(:name(position), hops.count)
          and call.directory.entries[position].leads_to(target, call.now) {
        call.reaches(target)
      }
    }
  } by {
    one_more_hop(call, position, hops.count)
  }
}

proof fn one_more_hop(call: Call, position: Size, hops: Int) {
  require position < call.directory.entries.size
  claim every target: Target {
    if call.reaches_within(:name(position), hops)
        and call.directory.entries[position].leads_to(target, call.now) {
      call.reaches(target)
    }
  } by {
    prove call.reaches_within(:name(position), max(hops, 0))
    prove call.reaches_within(target, max(hops, 0) + 1)
    within_reaches(call, target, Hops { count: max(hops, 0) + 1 })
  }
}

proof fn within_reaches(call: Call, target: Target, hops: Hops) {
  require call.reaches_within(target, hops.count)
  claim call.reaches(target)
}

proof fn done_within(call: Call, found: [Found], is_expanded: [Bool], hops: Int) {
  require is_finished(call, found, is_expanded)
  decreases hops
  claim every target: Target {
    if call.reaches_within(target, hops) { is_done(target, found, is_expanded) }
  }

  if hops > 0 { done_within(call, found, is_expanded, hops - 1) }
}

proof fn all_are_done(call: Call, found: [Found], is_expanded: [Bool]) {
  require is_finished(call, found, is_expanded)
  claim every target: Target {
    if call.reaches(target) { is_done(target, found, is_expanded) }
  }

  prove every hops: Hops {
    every target: Target {
      if call.reaches_within(target, hops.count) { is_done(target, found, is_expanded) }
    }
  } by {
    done_within(call, found, is_expanded, hops.count)
  }
}

// An address that a call reaches is in one of the directory's lists.
proof fn is_elsewhere(call: Call, address: Address) {
  claim if call.reaches_address(address) {
    every own in call.directory.own_hosts { not may_go_to(address.uri, own) }
  }

  prove every listed: Template {
    if call.reaches(:template(listed)) { not listed.points_at(call.directory.own_hosts) }
  }

  prove every listed: Template {
    if listed.gives(address, call.name()) {
      every place: Destination { may_go_to(address.uri, place) == listed.may_go_to(place) }
    }
  } by {
    template.name_keeps_destination(listed, address, call.name())
  }
}

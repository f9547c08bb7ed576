// The office's names, and where the calls to each should go.
import unicode
import zone { LocalTime, Zone }
import ./destination { Destination }
import ./hours { Hours }
import ./lottery { Draw, Ticket }
import ./response { Limits }
import ./template { Template }

// An item of one of an entry's lists. A name is given by its place in the directory's entries.
pub type Target = name(Size) | template(Template)

// How the items of a `ring` are ranked.
pub type Style = in_order | together | shared

// A person, a team, or any other name that can be dialed.
pub data Entry {
  name: Text,                  // as its key in the file is spelled
  ring: List<Target> = [],     // a person's phones, or a team's members
  forward: List<Target> = [],  // replaces `ring`, unless it's empty
  backup: List<Target> = [],   // for when nobody answers
  is_away: Bool = false,
  hours: Frozen<Hours>? = none,  // none for a name that never closes
  after_hours: List<Target> = [],
  style: Style = :in_order,
  tickets: List<Ticket> = [],  // one for each item of `ring`, if it's shared
} where tickets.size == if style is :shared { ring.size } else { 0 }

// Where an entry sends its calls at the moment. The style is for the first choices.
pub data Route { first: [Target], fallbacks: [Target], style: Style = :in_order }

pub spec fn Entry.is_outside_hours(self, now: LocalTime) -> Bool {
  @hours is some(hours) and not hours.include(now)
}

// Whether a call may go straight from this entry to the target, at any rank.
pub spec fn Entry.leads_to(self, target: Target, now: LocalTime) -> Bool {
  if @is_outside_hours(now) { return @after_hours.has(target) }
  takes_own_calls = @forward.is_empty() and not @is_away
  (takes_own_calls and @ring.has(target)) or @forward.has(target) or @backup.has(target)
}

pub spec fn Entry.first_choices(self, now: LocalTime) -> [Target] {
  if @is_outside_hours(now) { return [] }
  if @forward.is_empty() and not @is_away { @ring } else { @forward }
}

// A style governs `ring` alone.
pub spec fn Entry.rings_as(self, style: Style, now: LocalTime) -> Bool {
  @style == style and not @is_outside_hours(now) and @forward.is_empty() and not @is_away
}

pub spec fn Entry.fallbacks(self, now: LocalTime) -> [Target] {
  if @is_outside_hours(now) { @after_hours } else { @backup }
}

pub fn Entry.route(self, now: LocalTime) -> Route {
  claim result.first == @first_choices(now) and result.fallbacks == @fallbacks(now)
  claim (result.style is :together) == @rings_as(:together, now)
  claim (result.style is :shared) == @rings_as(:shared, now)
  claim every target: Target {
    (result.first.has(target) or result.fallbacks.has(target)) == @leads_to(target, now)
  }

  if @is_closed(now) { return Route { first: [], fallbacks: @after_hours } }
  if not @forward.is_empty() { return Route { first: @forward, fallbacks: @backup } }
  if @is_away { return Route { first: [], fallbacks: @backup } }
  Route { first: @ring, fallbacks: @backup, style: @style }
}

// A shared team's `ring`, in the order that's chosen for one call.
pub fn Entry.drawn_ring(self, draw: Draw) -> List<Target> {
  require @style is :shared
  claim every target: Target { result.has(target) == @ring.has(target) }

  draw.order(@tickets).map(at => @ring[at])
}

pub fn Entry.is_closed(self, now: LocalTime) -> Bool {
  @hours is some(hours) and not hours.is_open(now)
}

pub fn Target.is_below(self, name_count: Size) -> Bool {
  if self is :name(position) { position < name_count } else { true }
}

pub fn Entry.only_names_below(self, name_count: Size) -> Bool {
  @ring.all(target => target.is_below(name_count))
    and @forward.all(target => target.is_below(name_count))
    and @backup.all(target => target.is_below(name_count))
    and @after_hours.all(target => target.is_below(name_count))
}

pub fn Target.avoids(self, hosts: Set<Destination>) -> Bool {
  if self is :template(template) { not template.points_at(hosts) } else { true }
}

pub fn Entry.avoids(self, hosts: Set<Destination>) -> Bool {
  @ring.all(target => target.avoids(hosts))
    and @forward.all(target => target.avoids(hosts))
    and @backup.all(target => target.avoids(hosts))
    and @after_hours.all(target => target.avoids(hosts))
}

// `positions` has the place in `entries` of each name, under its `unicode.name_key`.
pub data Directory {
  entries: List<Entry>,
  positions: Map<Text, Size>,
  time_zone: Zone,
  reply_limits: Limits = Limits {},
  own_hosts: Set<Destination> = Set(),  // where a call would come back to this server
}
  where every _, position in positions { position < entries.size },
    every entry in entries { entry.only_names_below(entries.size) },
    every entry in entries { entry.avoids(own_hosts) }

pub fn Directory.find(self, name: [u8]) -> Size? {
  @positions.get(unicode.name_key(try name.utf8()))
}

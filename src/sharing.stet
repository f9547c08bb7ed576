// Decides which ticket each item of a `shared` team's `ring` has in the lottery.
import unicode
import ./directory { Target }
import ./lottery { Share, Ticket }
import ./uri { Uri }

// A name or a template, whatever its spelling.
type Item = name(Size) | template((Uri, Uri?))

fn item_of(target: Target) -> Item {
  match target {
    :name(position) => :name(position)
    :template(template) => :template(template.key())
  }
}

// An item that's listed again gets the same ticket, so it counts once. A ticket mustn't depend on a
// name's position in the directory, which an unrelated edit can change. `shares` has the
// ones that the file gives, each under its name's position.
pub fn tickets_for(name: Str, ring: [Target], shares: Map<Size, Share>) -> List<Ticket> {
  team = unicode.name_key(name)
  var first_places = Map<Item, Size>(), tickets = List<Ticket>()
  for at, target in ring {
    place = first_places.get_or_insert(item_of(target), at)
    share = if target is :name(position) { shares.get(position) else 1 } else { 1 }
    tickets.push(Ticket(team, place, share))
  }

  tickets
}

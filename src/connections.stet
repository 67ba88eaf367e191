// Keeps one club from taking all of the server's connections.
import net

const max_per_club = 16

pub shared port Connections = Roster { add }

default Connections = Roster {}

// Each club's sockets, oldest first. Some may have closed since it last signed in.
type Roster { sockets: Map<Text, List<net.ConnId>> = Map() }

// Returns the socket that has to make way for the new one, if the club now has too many.
fn Roster.add(edit self, club: Str, socket: net.ConnId) -> net.ConnId? {
  edit open = @sockets.get_or_insert(club, [])
  open.retain(earlier => Net.is_open(earlier))
  open.push(socket)
  if open.size > max_per_club { open.remove(0) } else { none }
}

// The oldest is ended, and not the new one refused. Otherwise a club on a bad link could be locked
// out by connections that it had already lost.
pub fn admit(club: Str, socket: net.ConnId) {
  if Connections.add(club, socket) is some(oldest) { Net.cancel_holder(oldest) }
}

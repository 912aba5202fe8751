// Picks out the words that set each response apart from the rest of its group.
import ./similarity { Rank, WordSet }

// Whether a word that `users` of a group's members use is distinctive.
fn is_distinctive(users: Int, group_size: Int) -> Bool { users == 1 or 2 * users <= group_size }

// Returns each response's distinctive words, rarest first, and then in code-point order.
//
// Rarity is counted afresh, since the index's order reflects only the responses that it started
// with, and a report shouldn't depend on when each one arrived.
pub fn by_response(words: [Text], sets: [WordSet], groups: [List<Size>]) -> List<List<Rank>> {
  var all_users = List.filled(words.size, 0)
  for set in sets {
    for rank in set.ranks { all_users[rank] += 1 }
  }

  var found = List.filled(sets.size, List<Rank>())
  for members in groups {
    var group_users = Map<Rank, Int>()
    for member in members {
      for rank in sets[member].ranks { group_users.increment(rank) }
    }

    for member in members {
      found[member] = sets[member].ranks
        .filter(rank => is_distinctive(group_users[rank], members.size))
        .sorted_by(rank => (all_users[rank], words[rank][..]))
    }
  }

  found
}

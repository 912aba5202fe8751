// Works out the reports slowly, from their descriptions alone. It calls none of the program's code.

// Response number n has the id rn.
pub data Model {
  percent: Int,
  responses: List<Set<Text>> = [],
  joined: Int = 0,
  order: List<Text> = [],  // each join's new words, commonest first
}

// Ranks the new words of all that's waiting, and joins at most `limit` responses.
pub fn Model.join(edit self, limit: Int) {
  var unranked = Set<Text>()
  for response in @responses { unranked.add_all(response.difference(Set.of(@order))) }
  ranked = unranked.keys().sorted_by(word => (-@responses.count(each => each.has(word)), word[..]))
  @order.append(ranked)
  @joined = min(@joined + limit, @responses.size)
}

pub fn Model.reindex(edit self, percent: Int) { self = Model { percent, responses: @responses } }

// Returns the words of each response that's joined, starting with the last in the order.
pub fn Model.stored_sets(self) -> List<Text> {
  @responses[..@joined].map(words => @order.reversed().filter(word => words.has(word)).join(" "))
}

fn Model.is_pair(self, a: Int, b: Int) -> Bool {
  shared = @responses[a].intersection(@responses[b]).size
  shared > 0 and 100 * shared >= @percent * @responses[a].union(@responses[b]).size
}

pub fn Model.pairs_report(self) -> Text {
  var report = "earlier,later,shared,combined,percent\n"
  for b, later in @responses {
    for a, earlier in @responses[..b] {
      if not @is_pair(a, b) { continue }
      shared = earlier.intersection(later).size
      combined = earlier.union(later).size
      report.add("r{a},r{b},{shared},{combined},{100 * shared / combined}\n")
    }
  }

  report
}

fn Model.groups(self) -> List<List<Int>> {
  var groups = List<List<Int>>()
  for start in 0..@responses.size {
    if groups.any(group => group.has(start)) { continue }
    var members: List<Int> = [start], at = 0
    while at < members.size {
      for other in 0..@responses.size {
        if not members.has(other) and @is_pair(members[at], other) { members.push(other) }
      }

      at += 1
    }

    groups.push(members.sorted())
  }

  groups.sorted_by(group => (-group.size, group[0]))
}

pub fn Model.groups_report(self) -> Text {
  var report = "group,size,id\n"
  for at, group in @groups() {
    for member in group { report.add("{at + 1},{group.size},r{member}\n") }
  }

  report
}

pub fn Model.words_report(self) -> Text {
  var report = "group,id,count,words\n"
  for at, group in @groups() {
    for member in group {
      var found = @responses[member].keys().filter(word => {
        others = group.count(other => other != member and @responses[other].has(word))
        others == 0 or others + 1 <= group.size / 2
      })

      found.sort_by(word => (@responses.count(response => response.has(word)), word[..]))
      report.add("{at + 1},r{member},{found.size},{found.join(" ")}\n")
    }
  }

  report
}

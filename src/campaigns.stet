// Finds the campaign that a response belongs to, by the phrases that it shares with each letter.
import parallel
import ./intake { Response }
import ./letters { Letters }
import ./own_text { OwnText, Wording }
import ./phrases { Phrase }
import ./similarity { Percent }

pub data Campaign { name: Text, letter: Text, phrase_count: Size, wording: Wording }

pub type Campaigns {
  pub readonly all: List<Campaign>,
  users: Map<Phrase, List<Size>>,  // the campaigns whose letters have each phrase
}

// A response belongs to `all[campaign]`, and has `shared` of its letter's phrases.
pub data Membership { campaign: Size, shared: Size }

pub data Finding { membership: Membership?, own: OwnText }

pub fn Campaigns.new(stored: Letters) -> Campaigns {
  var all = List<Campaign>(), users = Map<Phrase, List<Size>>()
  for name, letter in stored {
    found = phrases.of(letter)
    for phrase in found { users.get_or_insert(phrase, []).push(all.size) }
    all.push(Campaign {
      name,
      letter,
      phrase_count: found.size,
      wording: own_text.wording_of(letter),
    })
  }

  Campaigns { all, users }
}

// Both reports start from this, so that they agree.
pub fn Campaigns.findings(self, responses: [Response], share: Percent) -> List<Finding> {
  parallel.filled_by(responses.size, at => @examine(responses[at].text, share))
}

fn Campaigns.examine(self, text: Str, share: Percent) -> Finding {
  membership = @find(text, share)
    else return Finding { membership: none, own: own_text.of(text, Wording()) }
  Finding { membership, own: own_text.of(text, @all[membership.campaign].wording) }
}

// Returns none if the text has less than `share` of every letter.
pub fn Campaigns.find(self, text: Str, share: Percent) -> Membership? {
  var best: Membership? = none
  for at, shared in @shared_with_each(text) {
    if shared == 0 or 100 * shared < share * @all[at].phrase_count { continue }
    candidate = Membership { campaign: at, shared }
    if best is not some(leader) or @precedence(candidate) < @precedence(leader) { best = candidate }
  }

  best
}

fn Campaigns.shared_with_each(self, text: Str) -> List<Size> {
  var shared = List.filled(@all.size, Size(0))
  for phrase in phrases.of(text) {
    users = @users.get(phrase) else continue
    for user in users { shared[user] += 1 }
  }

  shared
}

// The lowest wins.
fn Campaigns.precedence(self, membership: Membership) -> (Int, Int, Str) {
  campaign = @all[membership.campaign]
  (-membership.shared, campaign.phrase_count, campaign.name)
}

// One row of the report on campaigns.
pub data Tally { name: Str, letter: Str, responses: Size = 0, with_own_text: Size = 0 }

// Returns the largest campaign first. The last tally has no name, and is for those with no
// campaign.
pub fn Campaigns.tallies(self, findings: [Finding]) -> List<Tally> {
  var tallies = @all.map(campaign => Tally { name: campaign.name, letter: campaign.letter })
  var rest = Tally { name: "", letter: "" }
  for finding in findings {
    edit tally = if finding.membership is some(membership) {
      tallies[membership.campaign]
    } else {
      rest
    }

    tally.responses += 1
    if not finding.own.printed().is_empty() { tally.with_own_text += 1 }
  }

  tallies.sort_by(tally => (-tally.responses, tally.name))
  tallies.push(rest)
  tallies
}

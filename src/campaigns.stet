// Finds the campaign that a response belongs to, by the phrases that it shares with each letter.
part proofs/campaigns

import parallel
import ./letters { Letters }
import ./own_text { OwnText, Wording }
import ./phrases { Phrase }
import ./response { Response }
import ./sentences
import ./similarity { Percent }

pub data Campaign { name: Text, letter: Text, phrase_count: Size, wording: Wording }

pub type Campaigns {
  pub readonly all: List<Campaign>,
  users: Map<Phrase, List<Size>>,  // the campaigns whose letters have each phrase
}
  claim every campaign in @all { campaign.phrase_count == phrases.list(campaign.letter).size }
  claim every campaign in @all { own_text.is_wording_of(campaign.wording, campaign.letter) }
  claim every phrase: Phrase { lists_users(@users.get(phrase) else [], phrase, @all) }

// A response belongs to `all[campaign]`, and has `shared` of its letter's phrases.
pub data Membership { campaign: Size, shared: Size }

pub data Finding { membership: Membership?, own: OwnText }

pub fn Campaigns.new(stored: Letters) -> Campaigns {
  claim result.all.size == stored.size
  claim every at, campaign in result.all {
    campaign.name == stored.key_at(at) and campaign.letter == stored.value_at(at)
  }

  var all = List<Campaign>(), users = Map<Phrase, List<Size>>()
  for name, letter in stored {
    invariant every each: Phrase { lists_users(users.get(each) else [], each, all) }

    found = phrases.of(letter)
    for phrase in found {
      invariant every each: Phrase {
        every at: Size {
          (users.get(each) else []).count_of(at) == Int(
            if at == all.size {
              found.has(each) and not _rest.has(each)
            } else {
              is_user(all, at, each)
            }
          )
        }
      }

      users.get_or_insert(phrase, []).push(all.size)
    }

    all.push(Campaign {
      name,
      letter,
      phrase_count: found.size,
      wording: own_text.wording_of(letter),
    })
  }

  Campaigns { all, users }
}

// Both reports start from this, so that they agree.
pub fn Campaigns.findings(self, responses: [Response], share: Percent) -> List<Finding> {
  claim result.size == responses.size
  claim every at, finding in result {
    is_right(finding.membership, responses[at].text, @all, share)
  }

  // Nothing that a writer added is hidden.
  claim every at, finding in result { hides_nothing(finding, responses[at].text, @all) }

  parallel.filled_by(responses.size, at => @examine(responses[at].text, share))
}

fn Campaigns.examine(self, text: Str, share: Percent) -> Finding {
  membership = @find(text, share)
    else return Finding { membership: none, own: own_text.of(text, Wording()) }
  Finding { membership, own: own_text.of(text, @all[membership.campaign].wording) }
}

// Returns none if the text has less than `share` of every letter.
pub fn Campaigns.find(self, text: Str, share: Percent) -> Membership? {
  claim is_right(result, text, @all, share)

  // An untouched copy is never left out, and no one is put down to a letter that they didn't quote.
  claim every campaign in @all {
    if campaign.letter == text and campaign.phrase_count > 0 { result is not none }
  }

  claim if result is some(found) {
    any phrase in phrases.list(text) { is_user(@all, found.campaign, phrase) }
  }

  var best: Membership? = none
  for at, shared in @shared_with_each(text) {
    if shared == 0 or 100 * shared < share * @all[at].phrase_count { continue }
    candidate = Membership { campaign: at, shared }
    if best is not some(leader) or @precedence(candidate) < @precedence(leader) { best = candidate }
  }

  best
}

fn Campaigns.shared_with_each(self, text: Str) -> List<Size> {
  claim result.size == @all.size
  claim every at, shared in result { shared == phrases.in_both(text, @all[at].letter) }

  var shared = List.filled(@all.size, Size(0))
  found = phrases.of(text).into_list()
  for done, phrase in found {
    invariant shared.size == @all.size
    invariant every at, count in shared {
      count == found[..done].count(each => is_user(@all, at, each))
    }

    users = @users.get(phrase) else continue
    spec before = shared
    for seen, user in users {
      invariant shared.size == @all.size
      invariant every at, count in shared { count == before[at] + users[..seen].count_of(at) }

      shared[user] += 1
    }
  }

  shared
}

// The lowest wins.
fn Campaigns.precedence(self, membership: Membership) -> (Int, Int, Str) {
  campaign = @all[membership.campaign]
  (-membership.shared, campaign.phrase_count, campaign.name)
}

// One row of the report on campaigns.
pub data Tally { name: Str, letter: Str, responses: Size = 0, with_own_text: Size = 0 }

// Returns the largest campaign first. The last tally has no name, and is for those with no
// campaign.
pub fn Campaigns.tallies(self, findings: [Finding]) -> List<Tally> {
  // Every response is counted once, in its own campaign's row or else in the last.
  claim result.size == @all.size + 1
  claim result.sum(tally => tally.responses) == findings.size
  claim every at, campaign in @all {
    any tally in result[..@all.size] {
      tally.name == campaign.name
        and tally.letter == campaign.letter
        and counts(tally, findings, at)
    }
  }

  claim result[@all.size].name == "" and counts(result[@all.size], findings, none)

  var tallies = @all.map(campaign => Tally { name: campaign.name, letter: campaign.letter })
  var rest = Tally { name: "", letter: "" }
  for done, finding in findings {
    invariant tallies.sum(each => each.responses) + rest.responses == done
    invariant counts(rest, findings[..done], none)
    invariant every at, each in tallies {
      each.name == @all[at].name
        and each.letter == @all[at].letter
        and counts(each, findings[..done], at)
    }

    edit tally = if finding.membership is some(membership) {
      tallies[membership.campaign]
    } else {
      rest
    }

    tally.responses += 1
    if not finding.own.printed().is_empty() { tally.with_own_text += 1 }
  }

  tallies.sort_by(tally => (-tally.responses, tally.name))
  tallies.push(rest)
  tallies
}

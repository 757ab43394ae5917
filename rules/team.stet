// Shares households out among interviewers who speak their languages.
import ./report { InterviewerId, Language }

must only panic explicitly

pub data Interviewer {
  id: InterviewerId,
  languages: List<Language>,
  // How many more visits they can make in this slot.
  visits: Size,
}

// `languages` are a household's, and are empty if none is known.
pub fn Interviewer.can_interview(self, languages: [Language]) -> Bool {
  claim result == (languages.is_empty() or any language in @languages { languages.has(language) })

  languages.is_empty() or languages.any(language => @languages.has(language))
}

pub data ListedTwice { interviewer: InterviewerId }

pub ListedTwice is Shown {
  fn text(self) -> Text { "interviewer {Int(@interviewer)} is on the team twice" }
}

// With a shared id, one person could be sent on a visit that needs the other's language.
pub fn check_ids(team: [Interviewer]) fails ListedTwice {
  claim succeeds == have_different_ids(team)

  for at, interviewer in team {
    if team[..at].any(earlier => earlier.id == interviewer.id) {
      fail ListedTwice { interviewer: interviewer.id }
    }
  }
}

pub spec fn have_different_ids(team: [Interviewer]) -> Bool {
  every j in 0..team.size {
    every i in 0..j { team[i].id != team[j].id }
  }
}

// Positions in the lists that `pair_up` was given.
pub data Pair { household: Size, interviewer: Size }

// `households` holds each one's languages, with the most urgent household first. One is left out
// only if no arrangement has room for it beside the more urgent ones. So the one Ateso speaker
// isn't used up on households that anybody could visit.
pub fn pair_up(households: [List<Language>], team: [Interviewer]) -> List<Pair> {
  claim all_suit(result, households, team)
  claim are_in_order(result)

  var pairs = List<Pair>(), room = team.map(interviewer => interviewer.visits)

  // No handover can free a speaker of these, and room only gets scarcer, so none ever will.
  var exhausted = Set<Language>()
  for household, languages in households {
    invariant are_in_order(pairs) and every pair in pairs { pair.household < household }

    if room.all(visits => visits == 0) { break }
    if not languages.is_empty() and languages.all(language => exhausted.has(language)) { continue }
    (spare, offers) = find_room(household, pairs, room, households, team) else {
      exhausted.extend(languages)
      continue
    }

    room[spare] -= 1

    // Each interviewer in the chain takes over a household, which frees the one who had it.
    var free = spare
    while offers[free] is :take_over(at) {
      invariant free < team.size and all_suit(pairs, households, team)

      free = replace(edit pairs[at].interviewer, free)
    }

    if offers[free] is :nothing { panic("a chain starts with a speaker for the new household") }
    pairs.push(Pair { household, interviewer: free })
  }

  pairs
}

// What an interviewer who had room could do toward fitting a new household in.
type Offer = nothing | take_new | take_over(pair: Size)

// Searches breadth first for a chain of handovers that ends at an interviewer with room to spare.
// Returns that interviewer, and everyone's offers.
fn find_room(
  household: Size,
  pairs: [Pair],
  room: [Size],
  households: [List<Language>],
  team: [Interviewer],
) -> (Size, List<Offer>)? {
  proved require household < households.size and room.size == team.size
  proved require all_suit(pairs, households, team)
  claim if result is some((spare, offers)) {
    spare < team.size and room[spare] > 0 and are_sound(offers, household, pairs, households, team)
  }

  var offers = List.filled(team.size, Offer.nothing), queue = Deque<Size>()

  // Trying the least busy speaker first spreads the work evenly.
  speakers =
    List.filled_by(team.size, at => at).filter(at => team[at].can_interview(households[household]))
  for speaker in speakers.sorted_by(at => -room[at]) {
    offers[speaker] = :take_new
    queue.push_back(speaker)
  }

  while queue.pop_front() is some(next) {
    if room[next] > 0 { return (next, offers) }
    for at, pair in pairs {
      invariant every queued in queue { queued < team.size }

      if pair.interviewer != next { continue }
      for other in 0..team.size {
        if offers[other] is :nothing and team[other].can_interview(households[pair.household]) {
          offers[other] = :take_over(at)
          queue.push_back(other)
        }
      }
    }
  }

  none
}

spec fn suits(
  household: Int,
  interviewer: Int,
  households: [List<Language>],
  team: [Interviewer],
) -> Bool {
  0 <= household < households.size
    and 0 <= interviewer < team.size
    and team[interviewer].can_interview(households[household])
}

pub spec fn are_in_order(pairs: [Pair]) -> Bool {
  every j in 0..pairs.size {
    every i in 0..j { pairs[i].household < pairs[j].household }
  }
}

pub spec fn all_suit(pairs: [Pair], households: [List<Language>], team: [Interviewer]) -> Bool {
  every pair in pairs { suits(pair.household, pair.interviewer, households, team) }
}

// Everyone speaks the language of the household that they offer to take.
spec fn are_sound(
  offers: [Offer],
  household: Int,
  pairs: [Pair],
  households: [List<Language>],
  team: [Interviewer],
) -> Bool {
  offers.size == team.size and every who, offer in offers {
    match offer {
      :nothing => true
      :take_new => suits(household, who, households, team)
      :take_over(at) => at < pairs.size and suits(pairs[at].household, who, households, team)
    }
  }
}

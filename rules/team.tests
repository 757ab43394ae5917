fn speaker_of(languages: [Language], visits: Size) -> Interviewer {
  Interviewer { id: InterviewerId(0), languages, visits }
}

// Returns the position of each household's interviewer.
fn chosen(households: [List<Language>], team: [Interviewer]) -> List<Size?> {
  var result = List<Size?>.filled(households.size, none)
  for pair in pair_up(households, team) { result[pair.household] = pair.interviewer }
  result
}

test "work is spread evenly, and the least urgent household is left out" {
  team = [speaker_of(["lug"], 2), speaker_of(["lug"], 2)]
  expect chosen([[], [], [], [], []], team) == [0, 1, 0, 1, none]
}

test "a household waits if nobody speaks any of its languages" {
  expect chosen([["teo"], ["teo", "lug"]], [speaker_of(["lug"], 5)]) == [none, 0]
  expect chosen([[]], []) == [none]
}

test "households are handed along to free the only speaker of a language" {
  team = [speaker_of(["teo", "lug"], 1), speaker_of(["lug", "xog"], 1), speaker_of(["xog"], 1)]
  expect chosen([["lug"], ["xog"], ["teo"]], team) == [1, 2, 0]
}

type Tongue = lug | teo | xog
data Member { tongues: List<Tongue>, visits: Few }
type Few = Int where 0 <= it <= 2
type Members = List<Member> where it.size <= 4
type Homes = List<List<Tongue>> where it.size <= 7

// Tries every way to give all of these homes to the members.
fn all_fit(homes: [List<Tongue>], members: [Member]) -> Bool {
  home = homes.first() else return true
  for at, member in members {
    if member.visits == 0 or not (home.is_empty() or home.any(one => member.tongues.has(one))) {
      continue
    }

    var rest = copy members
    rest[at].visits -= 1
    if all_fit(homes[1..], rest) { return true }
  }

  false
}

fn codes(tongues: [Tongue]) -> List<Language> { tongues.map(tongue => Language(Text(tongue.name))) }

test "the households that are paired are those that a full search finds room for" (
  homes: Homes,
  members: Members,
) {
  var expected = List<Size>()
  for at in 0..homes.size {
    if all_fit(expected.map(kept => homes[kept]) + [homes[at]], members) { expected.push(at) }
  }

  team = members.map(member => speaker_of(codes(member.tongues), member.visits))
  pairs = pair_up(homes.map(codes), team)
  expect pairs.map(pair => pair.household) == expected
  for at, member in members {
    expect pairs.count(pair => pair.interviewer == at) <= member.visits
  }
}

// With only three questions, readings often share one.
type Topic = first | second | third

fn Topic.question(self) -> Question { :host_exists(@name) }

fn sample(drafts: [(Evidence, Topic?)], facts: Facts) -> List<Reading> {
  var readings = List<Reading>()
  for at, (evidence, topic) in drafts {
    question = topic.map(chosen => chosen.question())
    answer = if question is some(asked) { facts.get(asked) } else { none }
    readings.push(Reading { location: :search("x"), spelling: "{at}", evidence, question, answer })
  }

  readings
}

// The model: once everything is answered, the winners are the readings that nothing outranks.
fn winners(drafts: [(Evidence, Topic?)], facts: Facts) -> List<Text> {
  ranks = drafts.map(((evidence, topic)) => {
    answer = if topic is some(chosen) { facts[chosen.question()] } else { :yes }
    [evidence.if_yes, evidence.if_unsure, evidence.if_no][Int(answer)]
  })

  var best = List<Text>()
  for at, rank in ranks {
    if ranks.all(other => other <= rank) { best.push("{at}") }
  }

  best
}

// Every way to answer the questions that are still open.
fn completions(known: Facts) -> List<Facts> {
  var all: List<Facts> = [known]
  for topic in Topic.all {
    if known.has(topic.question()) { continue }
    all = all.flat_map(facts => Answer.all.map(answer => answered(facts, topic.question(), answer)))
  }

  all
}

fn answered(take facts: Facts, question: Question, answer: Answer) -> Facts {
  var more = facts
  more[question] = answer
  more
}

test "it asks exactly when an answer could change the winners" (
  drafts: List<(Evidence, Topic?)>,
  answers: List<(Topic, Answer)>,
) {
  known = Map.of(answers, ((topic, answer)) => (topic.question(), answer))
  match settle(sample(drafts, known)) {
    :settled(best) => {
      for facts in completions(known) {
        expect best.map(reading => reading.spelling) == winners(drafts, facts)
      }
    }
    :open(question) => {
      expect not known.has(question)
      expect completions(known)
        .any(facts => winners(drafts, facts) != winners(drafts, answered(facts, question, :yes)))
    }
  }
}

test "a worse answer never raises a rank" {
  evidence = each(Evidence.all)
  expect evidence.if_yes >= evidence.if_unsure >= evidence.if_no
}

test "a question that would lower every reading alike isn't asked" {
  readings = sample([(:host_and_path, :first), (:host_and_port, :first)], Facts())
  expect settle(readings) == :settled([readings[1]])
}

const readme: Str = embed "README.md"

test "the ranks are the ones that README.md promises" {
  evidence = each(Evidence.all)
  ranks = "| {evidence.if_yes} | {evidence.if_unsure} | {evidence.if_no} |"
  expect readme.lines().any(row => row.starts_with("| {evidence.name} |") and row.ends_with(ranks))
}

test "a guess loses to a file that exists, and to a search if it doesn't exist itself" {
  guess = each(Evidence.all)
  if guess is :explicit | :drive_letter | :user_host_path | :any_text { return }

  expect guess is :file_name or guess.if_yes < Evidence.file_name.if_yes
  expect guess.if_no < Evidence.any_text.if_no and Evidence.any_text.if_yes < guess.if_yes
}

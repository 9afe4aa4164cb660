// Weighs the readings of one text, and finds the winner or the question that stands in its way.

import ./forms/homes { NamedProject }
import ./forms/hosts { Host }
import ./forms/projects { Project }
import ./location { Location }

pub type Question =
  | path_exists(Text)  // Is there a file, a folder or a link at this relative path?
  | host_exists(Text)  // Is this lower-case name a host, in DNS or in the user's settings?
  | project_exists(Project)

// :unsure is for a caller that can't find out, or would rather not.
pub type Answer = yes | unsure | no

pub type Facts = Map<Question, Answer>

// Why the text may be read some way, and that reading's rank for each answer to its question. The
// highest rank wins. In no row does a worse answer give a higher rank, which `settle` relies on.
pub table Evidence    | if_yes: Int | if_unsure: Int | if_no: Int | reason: Str {
  explicit            | 100         | 100            | 100        | "it begins with a scheme, a prefix or a path's mark"
  drive_letter        | 90          | 90             | 90         | "it begins with a drive letter"
  user_host_path      | 80          | 80             | 80         | "it has the shape user@host:path"
  file_name           | 70          | 30             | 12         | "it could name a file"
  host_and_port       | 68          | 48             | 8          | "it's a host and a port number"
  web_host            | 67          | 47             | 7          | "its host looks like a web server's"
  user_at_host        | 66          | 46             | 6          | "it has the shape user@host"
  project_shape       | 65          | 45             | 5          | "it has the shape of a shorthand"
  host_and_path       | 64          | 44             | 4          | "it has the shape host:path"
  loose_host_and_path | 63          | 15             | 3          | "it could be host:path, but has spaces or a one-letter host"
  site_name           | 62          | 11             | 2          | "it could name a site"
  machine_name        | 61          | 10             | 1          | "it could name a machine"
  any_text            | 20          | 20             | 20         | "any text can be searched for"
}

pub data Reading {
  location: Location,
  spelling: Text,  // This gives the same location again, with nothing to ask.
  evidence: Evidence,
  question: Question?,  // This is none if nothing about the reading is in doubt.
  answer: Answer?,      // This is none until the caller has answered the question.
  // The project that a web address or a login names, if it's on a shorthand's home.
  named_project: NamedProject? = none,
}

pub fn Reading.new(
  take location: Location,
  spelling: Str,
  evidence: Evidence,
  facts: Facts,
  take named_project: NamedProject? = none,
) -> Reading {
  question = if evidence.if_yes == evidence.if_no { none } else { question_about(location) }
  answer = if question is some(asked) { facts.get(asked) } else { none }
  Reading { location, spelling, evidence, question, answer, named_project }
}

fn question_about(location: Location) -> Question? {
  match location {
    :path(path) => :path_exists(path.text)
    :web(address) => question_about_host(address.host)
    :login(login) => question_about_host(login.host)
    :endpoint(endpoint) => question_about_host(endpoint.host)
    :project(project) => :project_exists(project)
    :search(_) => none
  }
}

fn question_about_host(host: Host) -> Question? {
  if host is :name(name) and not host.is_loopback() {
    :host_exists(hosts.lower(name))
  } else {
    none
  }
}

// The rank on what's known so far, in which an open question counts as :unsure.
pub fn Reading.rank(self) -> Int { @rank_if(@answer else :unsure) }

// The highest rank that the reading could still get.
pub fn Reading.best_rank(self) -> Int {
  claim result
    == if @question is none or @answer is none | some(:yes) {
      @evidence.if_yes
    } else if @answer == :no {
      @evidence.if_no
    } else {
      @evidence.if_unsure
    }

  claim result >= @rank()

  @rank_if(@answer else :yes)
}

fn Reading.rank_if(self, answer: Answer) -> Int {
  if @question is none { return @evidence.if_yes }
  match answer {
    :yes => @evidence.if_yes
    :unsure => @evidence.if_unsure
    :no => @evidence.if_no
  }
}

pub type Standing = open(Question) | settled(List<Reading>)

// Returns the readings that rank highest however the open questions turn out, or else a question
// whose answer could change which those are.
//
// Each open question is supposed to be answered yes. No answer can then raise a rank, so only a
// leader's question matters, and only if another answer to it would change who leads.
pub fn settle(readings: [Reading]) -> Standing {
  claim if readings.size == 1 { result is :settled(best) and best == readings }
  claim if result is :open(question) {
    any reading in readings { reading.question == question and reading.answer is none }
  }

  claim if result is :settled(best) { are_best(best, readings) }

  top = readings.map(reading => reading.best_rank()).max() else return :settled([])
  for reading in readings {
    if reading.best_rank() < top or reading.answer is not none { continue }
    if reading.question is some(question) and matters(question, readings) { return :open(question) }
  }

  :settled(readings.filter(reading => reading.best_rank() == top))
}

// The winners are just the readings that none could outrank, so no tie is dropped.
pub spec fn are_best(winners: [Reading], readings: [Reading]) -> Bool {
  winners.is_empty() == readings.is_empty() and every winner in winners {
    readings.has(winner) and every other in readings {
      other.best_rank() <= winner.best_rank()
        and (other.best_rank() < winner.best_rank() or winners.has(other))
    }
  }
}

fn matters(question: Question, readings: [Reading]) -> Bool {
  claim if readings.size == 1 { not result }

  hoped_for = leaders_if(question, :yes, readings)
  leaders_if(question, :unsure, readings) != hoped_for
    or leaders_if(question, :no, readings) != hoped_for
}

// Says of each reading whether it would lead, if that question had that answer.
fn leaders_if(question: Question, answer: Answer, readings: [Reading]) -> List<Bool> {
  ranks = readings.map(reading => if reading.question == question {
    reading.rank_if(answer)
  } else {
    reading.best_rank()
  })

  top = ranks.max()
  ranks.map(rank => rank == top)
}

// Chooses among a name's readings, and says how sure that choice is.
import ./scoring { Rating }

// A reading is clear if it looks like text, and leads each other one by this much with no help.
const clear_lead = 10

// A reading that its neighbors favor is likely if it ends up leading by this much.
const likely_lead = 3

// The points that neighbors add to a reading. They can never make up a clear lead.
pub type Support = Int where 0 <= it < clear_lead

// The numbers are positions in the name's list of readings.
pub type Verdict = clear(Int) | likely(Int) | doubtful(Int) | ambiguous(List<Int>) | unreadable

pub table Verdict.confidence(self) -> Str {
  :clear(_)     => "clear"
  :likely(_)    => "likely"
  :doubtful(_)  => "doubtful"
  :ambiguous(_) => "ambiguous"
  :unreadable   => "unreadable"
}

// Returns the reading that was picked, or those that tied.
pub fn Verdict.best(self) -> List<Int> {
  claim every reading: Int {
    if picks(self, reading) { result == [reading] }
  }

  claim if self is :ambiguous(tied) { result == tied }
  claim if self is :unreadable { result.is_empty() }

  match self {
    :clear(reading) | :likely(reading) | :doubtful(reading) => [reading]
    :ambiguous(tied) => tied
    :unreadable => []
  }
}

// Whether the verdict picks this reading as the name's one meaning.
pub spec fn picks(verdict: Verdict, reading: Int) -> Bool {
  verdict is :clear(chosen) | :likely(chosen) | :doubtful(chosen) and chosen == reading
}

pub spec fn is_clear(ratings: [Rating], reading: Int) -> Bool {
  0 <= reading < ratings.size
    and ratings[reading].looks_like_text
    and every other in 0..ratings.size {
      other == reading or ratings[reading].score >= ratings[other].score + 10
    }
}

// Whether no other reading has more points, once the neighbors' are counted.
pub spec fn is_best(ratings: [Rating], support: [Support], reading: Int) -> Bool {
  0 <= reading < ratings.size == support.size and every other in 0..ratings.size {
    ratings[reading].score + support[reading] >= ratings[other].score + support[other]
  }
}

// Whether a reading looks like text, has more support than any other, and with that leads by 3.
pub spec fn is_favored(ratings: [Rating], support: [Support], reading: Int) -> Bool {
  0 <= reading < ratings.size == support.size
    and ratings[reading].looks_like_text
    and support[reading] > 0
    and every other in 0..ratings.size {
      other == reading
        or (support[reading] > support[other]
          and ratings[reading].score + support[reading]
            >= ratings[other].score + support[other] + 3)
    }
}

// What a verdict has to be, however the neighbors' support was worked out.
pub spec fn is_fair(verdict: Verdict, ratings: [Rating], support: [Support]) -> Bool {
  is_earned(verdict, ratings, support)
    and (verdict is :unreadable) == (ratings.size == 0)
    and every reading in 0..ratings.size {
      // A clear reading is never overruled, and no other is called clear.
      is_clear(ratings, reading) == (verdict is :clear(chosen) and chosen == reading)
        // The best readings are picked or listed as tied, and no others are.
        and is_best(ratings, support, reading)
          == (picks(verdict, reading) or (verdict is :ambiguous(tied) and tied.has(reading)))
    }
}

// Whether a verdict meets the condition for its confidence, and names only readings that exist.
pub spec fn is_earned(verdict: Verdict, ratings: [Rating], support: [Support]) -> Bool {
  match verdict {
    :clear(chosen) => is_clear(ratings, chosen)
    :likely(chosen) => is_favored(ratings, support, chosen)
    :doubtful(chosen) => 0 <= chosen < ratings.size and not is_favored(ratings, support, chosen)
    :ambiguous(tied) => tied.size >= 2
      and (every reading in tied { 0 <= reading < ratings.size })
      and every j in 0..tied.size, i in 0..j { tied[i] < tied[j] }
    :unreadable => ratings.size == 0
  }
}

// The catalogs print what `best` and `confidence` return. So none hides a reading that ties for the
// most points, shows a worse one as the name, or prints the wrong confidence.
pub proof fn fair_verdict_is_told(verdict: Verdict, ratings: [Rating], support: [Support]) {
  require is_fair(verdict, ratings, support)
  claim every reading: Int {
    verdict.best().has(reading) == is_best(ratings, support, reading)
  }

  claim every reading: Int { (verdict.best() == [reading]) == picks(verdict, reading) }
  claim (verdict.confidence() == "clear")
    == any reading in 0..ratings.size { is_clear(ratings, reading) }
  claim (verdict.confidence() == "ambiguous") == any second in 0..ratings.size, first in 0..second {
    is_best(ratings, support, first) and is_best(ratings, support, second)
  }

  claim (verdict.confidence() == "likely") == (verdict is :likely(_))
  claim (verdict.confidence() == "doubtful") == (verdict is :doubtful(_))
  claim (verdict.confidence() == "unreadable") == ratings.is_empty()
}

// Returns the reading that's clear with no help from neighbors, if there is one.
pub fn clear_reading(ratings: [Rating]) -> Int? {
  claim every reading in 0..ratings.size { is_clear(ratings, reading) == (result == reading) }
  claim if result is some(reading) { 0 <= reading < ratings.size }

  scores = ratings.map(rating => rating.score)
  for reading, rating in ratings {
    if rating.looks_like_text and leads_by(clear_lead, scores, reading) { return reading }
  }

  none
}

pub fn decide(ratings: [Rating], support: [Support]) -> Verdict {
  require ratings.size == support.size
  claim is_fair(result, ratings, support)

  // Neighbors never get a reading picked that is far worse than another by itself.
  claim every reading in 0..ratings.size, other in 0..ratings.size {
    if picks(result, reading) { ratings[other].score - ratings[reading].score < 10 }
  }

  if clear_reading(ratings) is some(reading) { return :clear(reading) }

  totals = List.filled_by(ratings.size, i => ratings[i].score + support[i])
  top = totals.max() else return :unreadable
  leaders = positions_of(top, totals)
  [leader] = leaders else return :ambiguous(leaders)

  has_most_support = support[leader] > 0 and leads_by(1, support.map(points => Int(points)), leader)
  if has_most_support
      and ratings[leader].looks_like_text
      and leads_by(likely_lead, totals, leader) {
    :likely(leader)
  } else {
    :doubtful(leader)
  }
}

fn leads_by(lead: Int, points: [Int], leader: Int) -> Bool {
  require 0 <= leader < points.size
  claim result == every i in 0..points.size { i == leader or points[leader] >= points[i] + lead }

  for i, rival in points {
    if i != leader and points[leader] < rival + lead { return false }
  }

  true
}

fn positions_of(wanted: Int, points: [Int]) -> List<Int> {
  claim every i in result { 0 <= i < points.size and points[i] == wanted }
  claim every i in 0..points.size { points[i] != wanted or result.has(i) }
  claim every j in 0..result.size, i in 0..j { result[i] < result[j] }

  var positions = List<Int>()
  for i, each_one in points {
    if each_one == wanted { positions.push(i) }
  }

  positions
}

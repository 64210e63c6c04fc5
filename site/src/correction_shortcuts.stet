// Two shortcuts that only save time, since one key can have hundreds of corrections proposed again.
// The rule for what's offered is `propose`, in correction.stet. These stand in for reading the
// whole half again, and for comparing the two halves again. Neither is proved to give the same
// answer, so a click does the comparison in full.
import ./fact { Fact, Quantity, Value, readings }
import ./language { Language }
import ./matching { Finding }
import ./reading/directory { Directory }
import ./reading/reader { read_facts }

// The facts of some `lines` round a correction, before it's made and after.
pub type Rereading { pub readonly before: List<Fact>, pub readonly after: List<Fact>, lines: Lines }

// The first shortcut reads only the lines near a `fact`. Correcting it turns `before` into `after`.
pub fn reread_nearby(
  before: Str,
  after: Str,
  fact: Fact,
  findings: [Finding],
  language: Language,
  directory: Directory,
) -> Rereading? {
  known = findings.filter_map(it => it.get(language)).sorted_by(it => it.start)
  (lines, facts) = surroundings(before, fact, known, language, directory)
  Rereading { before: facts, after: try lines.read(after, language, directory), lines }
}

// How many more facts to take in on each side of a fact's own lines, at each try. One is usually
// enough, but a wrapped list may get its year or its "p.m." from many lines away. Each try reaches
// four times as far, so that those which fail cost little beside the one that works.
const reaches = [1, 4, 16]

// Some lines round a fact that give the same facts alone as they do in the whole text, whose facts
// are `known`. If no reach finds such lines, they're the whole text.
fn surroundings(
  text: Str,
  fact: Fact,
  known: [Fact],
  language: Language,
  directory: Directory,
) -> (Lines, List<Fact>) {
  (first_own, past_own) = places_in(known, text, Lines.holding(text, fact.start, fact.end))
  last_own = past_own - 1
  for reach in reaches {
    // Where the facts run out, the lines go on to that end of the text.
    start = known.get(first_own - reach)?.start else 0
    end = known.get(last_own + reach)?.end else text.size
    lines = Lines.holding(text, start, end)
    facts = lines.read(text, language, directory) else continue
    (from, to) = places_in(known, text, lines)
    if facts.size == to - from and are_read_as(facts, known[from..to]) { return (lines, facts) }
  }

  (Lines {}, read_facts(text, language, directory))
}

// The facts of some lines are `from..to` among all those of the text. This returns those two.
fn places_in(facts: [Fact], text: Str, lines: Lines) -> (Size, Size) {
  (facts.count(it => it.start < lines.above), facts.count(it => it.end <= text.size - lines.below))
}

fn are_read_as(facts: [Fact], known: [Fact]) -> Bool {
  proved require facts.size == known.size

  for at, fact in facts {
    if fact.words != known[at].words or not readings(fact).has(known[at].value) { return false }
  }

  true
}

// Some whole lines of a text. They're known by how many bytes come before and after them, which a
// correction doesn't change.
data Lines { above: Size = 0, below: Size = 0 }

fn Lines.holding(text: Str, start: Size, end: Size) -> Lines {
  rest = text.bytes[min(end, text.size)..]
  Lines {
    above: (text.bytes[..min(start, text.size)].find_last('\n') else -1) + 1,
    below: rest.size - (rest.find('\n') else rest.size),
  }
}

// Their facts, in the places that they have in the whole text.
fn Lines.read(self, text: Str, language: Language, directory: Directory) -> List<Fact>? {
  read_facts(try text.slice(@above, text.size - @below), language, directory)
    .map(fact => Fact { ..fact, start: @above + fact.start, end: @above + fact.end })
}

// The second shortcut tells, without a comparison, that correcting `finding` to `value` undoes no
// match. False means only that the halves have to be compared. The new fact is `after[corrected]`.
pub fn Rereading.plainly_keeps_matches(
  self,
  corrected: Size,
  value: Value,
  finding: Finding,
  findings: [Finding],
) -> Bool {
  proved require corrected < @after.size

  neighbours = @changed_neighbours(corrected) else return false
  own = readings_in(finding) + readings(@after[corrected])
  not bears_on_match(findings, value, own, neighbours)
}

// The old and the new readings of the other facts that the correction changes. It's none if that
// adds or removes any, or if it changes the outermost, and so may reach other lines.
fn Rereading.changed_neighbours(self, corrected: Size) -> List<Value>? {
  if @before.size != @after.size { return none }
  var changed = List<Value>()
  for at, fact in @after {
    if at != corrected and readings(fact) != readings(@before[at]) {
      is_outermost = (at == 0 and @lines.above > 0) or (at == @after.size - 1 and @lines.below > 0)
      if is_outermost { return none }
      changed += readings(@before[at]) + readings(fact)
    }
  }

  changed
}

// Whether a fact that has its match shares a reading with one that a correction to `value` affects.
fn bears_on_match(findings: [Finding], value: Value, own: [Value], neighbours: [Value]) -> Bool {
  // The other half has `value` to spare, so one more mention of it takes nobody's match.
  var affected = own.filter(reading => reading != value) + neighbours

  // Which facts are read as ages depends on all the numbers and years that are left over.
  if own.any(may_be_age) or neighbours.any(may_be_age) {
    affected += findings.filter(it => not it.is_match()).flat_map(readings_in).filter(may_be_age)
  }

  findings.any(it => it.is_match() and readings_in(it).any(reading => affected.has(reading)))
}

fn readings_in(finding: Finding) -> List<Value> {
  readings(finding.english) + readings(finding.french)
}

fn may_be_age(value: Value) -> Bool {
  value is :age(_) | :quantity(Quantity { unit: :bare | :years, .. })
}

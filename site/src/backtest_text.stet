// A back-test as it's pasted, with a line for each band.
import unicode
import ./backtest { Backtest, Band, Cases, Flaw }
import ./histogram { Score }
import ./numerals { read_whole }
import ./population { Group }
import ./spans { Span }

pub type Mistake = fields(Int) | lowest_score | highest_score | reversed | count(Group)

// `line` starts at 1, and counts the lines that are ignored too.
pub type Refusal = bad_line(line: Int, mistake: Mistake) | flaw(Flaw)

pub fn read(text: Str) -> Backtest {
  // A paste is taken whole: each line that has a digit is one of the bands.
  claim if succeeds {
    every line in text.lines() { is_taken(unicode.trim(line), result.bands) }
  }

  var bands = List<Band>(), is_first = true
  for index, untrimmed in text.lines() {
    invariant every done in text.lines()[..index] { is_taken(unicode.trim(done), bands) }

    line = unicode.trim(untrimmed)
    if line.is_empty() { continue }
    is_heading = is_first and not has_digit(line)
    is_first = false
    if is_heading { continue }
    bands.push(read_band(line) catch mistake { fail Refusal.bad_line(index + 1, mistake) })
  }

  Backtest.of(bands) catch flaw { fail Refusal.flaw(flaw) }
}

fn has_digit(line: Str) -> Bool { line.bytes.any(byte => byte.is_digit()) }

spec fn is_taken(line: Str, bands: [Band]) -> Bool {
  if not has_digit(line) { return true }
  if read_band(line) returns band { bands.has(band) } else { false }
}

fn read_band(line: Str) -> Band fails Mistake {
  fields = line.split(if line.has('\t') { '\t' } else { ',' }).list()
  [first, second, third, fourth] = fields else fail Mistake.fields(fields.size)
  lowest = read_score(first) else fail Mistake.lowest_score
  highest = read_score(second) else fail Mistake.highest_score
  if lowest > highest { fail Mistake.reversed }
  honest = read_cases(third) else fail Mistake.count(:honest)
  fraud = read_cases(fourth) else fail Mistake.count(:fraud)
  Band { span: Span { low: lowest, high: highest + 1 }, honest, fraud }
}

fn read_score(field: Str) -> Score? { Score.of(try unicode.trim(field).parse_digits(10)) }

fn read_cases(field: Str) -> Cases? { Cases.of(try read_whole(unicode.trim(field))) }

// It has commas, since the Tab key leaves a text box.
pub fn write(backtest: Backtest) -> Text {
  lines = backtest.bands.map(band => {
    "{band.span.low},{band.span.high - 1},{band.honest},{band.fraud}"
  })

  "From,To,Honest,Fraud\n{lines.join("\n")}"
}

pub fn Refusal.sentence(self) -> Text {
  match self {
    :bad_line(line, mistake) => "Line {line}: {mistake.sentence()}"
    :flaw(:missing(score)) => "The score {score} is missing. Cover each score from 0 to 99 once."
    :flaw(:covered_twice(score)) =>
      "The score {score} is covered twice. Cover each score from 0 to 99 once."
    :flaw(:no_honest) => "There are no honest cases. Each group needs at least one case."
    :flaw(:no_frauds) => "There are no frauds. Each group needs at least one case."
    :flaw(:no_cases) =>
      "There are no honest cases and no frauds. Each group needs at least one case."
  }
}

fn Mistake.sentence(self) -> Text {
  match self {
    :fields(found) => {
      needed =
        "a band has 4 fields, not {found}: lowest score, highest score, honest count, fraud count."
      if found > 4 {
        "{needed} A count may have commas only if tabs separate the fields."
      } else {
        needed
      }
    }
    :lowest_score => "the lowest score must be a whole number from 0 to 99."
    :highest_score => "the highest score must be a whole number from 0 to 99."
    :reversed => "the lowest score is above the highest."
    :count(group) => "the {group.name} count must be a whole number from 0 to 100,000,000."
  }
}

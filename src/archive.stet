// Reads the file of past months, which holds the reports that report.stet printed.
import ./spelling { visible_key }

const no_circle = "No circle could be formed."
const comparison = "Against the old result"

// Everyone that a report names, with the title that they read, or none if they were left out. Each
// name and title is held as its `visible_key`.
pub data PastReport { seats: Map<Text, Text?> }

pub data BadPast { line: Int, message: Text }

// The reports are in the file's order, which is oldest first.
pub fn read_reports(text: Str) -> List<PastReport> {
  var lines = Lines.new(text), reports = List<PastReport>()
  while lines.peek() is not none { reports.push(lines.read_report()) }
  reports
}

// The lines that aren't blank, and how many of them have been read.
type Lines { all: List<Line>, at: Size = 0 }
data Line { number: Int, text: Str }

fn Lines.new(file: Str) -> Lines {
  var all = List<Line>()
  for index, line in file.lines() {
    // Reports that were saved one by one may each start with a byte-order mark.
    if not line.is_blank() {
      all.push(Line { number: index + 1, text: line.trim_prefix("\u{feff}") })
    }
  }

  Lines { all }
}

fn Lines.peek(self) -> Str? { @all.get(@at)?.text }

// Blames the next line, or the last if the file has ended.
fn Lines.mistake(self, message: Str) -> BadPast {
  if @all.get(@at) is some(line) { return BadPast { line: line.number, message } }
  BadPast {
    line: @all[@at - 1].number,
    message: "the last report stops before \"Readers who lost\"",
  }
}

fn Lines.read_report(edit self) -> PastReport {
  var report = PastReport { seats: Map() }
  if not @accept(no_circle) { @read_circles(edit report) }
  for label in ["Left out", "Left out again"] {
    if @heading() is some(heading) and heading.label == label {
      @read_list(edit report, heading.count, none)
    }
  }

  @demand(comparison)
  @demand("  Members placed: # of # (was #)")
  _ = @accept("  Missed months made up: # (was #)")
  @demand("  Total rating: # (was #)")
  @demand("  Readers who gained: #")
  @demand("  Readers who lost: #")
  report
}

fn Lines.read_circles(edit self, edit report: PastReport) {
  var titles = Set<Text>()
  while @heading() is some(heading) and heading.label.strip_prefix("Reading ") is some(typed) {
    title = visible_key(typed)
    if title.is_empty() { fail @mistake("the title is blank") }
    if not titles.add(title) { fail @mistake("\"{typed}\" has two circles in one report") }
    @read_list(edit report, heading.count, title)
  }

  if titles.is_empty() {
    fail @mistake("expected \"Reading TITLE (#)\" or \"{no_circle}\"")
  }
}

// Reads a heading and the names below it. Only names are indented here, so a member may be called
// anything.
fn Lines.read_list(edit self, edit report: PastReport, count: Int, title: Text?) {
  line = @all[@at].number
  if count == 0 {
    fail @mistake("a report has no empty lists, so take this heading out")
  }

  @at += 1

  var listed = 0
  while @peek() is some(text) and text.strip_prefix("  ") is some(typed) {
    name = visible_key(typed)
    if name.is_empty() { fail @mistake("the name is blank") }
    if report.seats.has(name) { fail @mistake("\"{typed}\" is named twice in one report") }
    report.seats[name] = title
    listed += 1
    @at += 1
  }

  // If a stray line or the file's end broke the list off, the caller blames that instead.
  is_finished = @heading() is not none or @is_at(comparison) or @is_at(no_circle)
  if listed > count or (listed < count and is_finished) {
    fail BadPast { line, message: "the heading says {count}, but the list has {listed}" }
  }
}

data Heading { label: Text, count: Int }

// A title may end in a number in brackets too, so the count is the last one on the line.
fn Lines.heading(self) -> Heading? {
  (label, some(brackets)) = (try @peek()).cut_last(' ') else return none
  if not (label.starts_with("Reading ") or label is "Left out" | "Left out again") { return none }
  if not has_form(brackets, "(#)") { return none }
  Heading { label, count: try brackets[1..brackets.size - 1].to_int() }
}

fn Lines.is_at(self, form: Str) -> Bool { @peek() is some(text) and has_form(text, form) }

fn Lines.accept(edit self, form: Str) -> Bool {
  if not @is_at(form) { return false }
  @at += 1
  true
}

fn Lines.demand(edit self, form: Str) {
  if not @accept(form) { fail @mistake("expected \"{form}\"") }
}

const digits = ascii_set("0123456789")

// Each # in a form stands for a number, as a report would print it.
fn has_form(text: Str, form: Str) -> Bool {
  var at = 0
  for byte in form.bytes {
    if byte == '#' {
      end = text.skip(at, digits)
      if end == at or (text[at] == '0' and end > at + 1) { return false }
      at = end
    } else {
      if text.get(at) != byte { return false }
      at += 1
    }
  }

  at == text.size
}

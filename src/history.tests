// A history that's divided by month or year means what it would without those headings.
import ./helpers { dates_in, reported_lines, rolled, run, tick }
import ./untidy { January, Name, date }

const pot = """
  # Terrace
  ## Methi
  - [x] Water every 3 days -- dry
  - [ ] Feed every 10 days
  - [ ] Sow every 40 days
  - [ ] Harvest 25 days after sowing
  ### History

  """

table Divider | text: Str {
  year        | "#### 2026"
  month       | "##### Dec"
  both        | "#### January 2027"
  bold        | "####**May**"
}

type Line = divider(Divider) | entry(Name, January) | tick(Name)

fn Line.text(self) -> Text {
  match self {
    :divider(divider) => "{divider.text}\n"
    :entry(name, when) => "- {date(when)} {name.text}\n"
    :tick(name) => "- [x] {name.text}\n"
  }
}

fn text_of(lines: [Line]) -> Text { lines.map(line => line.text()).join("") }

test "dividing a history changes no date, and new entries go at its very end" (lines: List<Line>) {
  // None of these is a part of the history, so its sowing doesn't count.
  next = each("### 2027", "## May", "#### Tray 2027", "#### Tray\n##### 2027", "#### Marigold")
  below = "\n{next}\n- 2027-01-16 Sow\n"
  undivided = lines.filter(line => line is not :divider(_))
  plain = run(pot + text_of(undivided), "2027-01-16")
  divided = run(pot + text_of(lines) + below, "2027-01-16")
  expect divided.report == plain.report and divided.problems.is_empty()

  (jobs, some(history)) = plain.text.cut_text("### History\n") else panic("the heading stays")
  added = history.trim_prefix(text_of(lines.filter(line => line is :entry(_, _))))
  kept = text_of(lines.filter(line => line is not :tick(_)))
  expect divided.text == "{jobs}### History\n{kept}{added}{below}"
}

// Earlier versions wrote one for a tick under a year's heading.
test "a History heading inside a history doesn't cut it short" {
  history = "#### 2026\n##### History\n- 2026-12-01 Sow\n#### 2027\n- 2027-01-05 Sow\n"
  expect run(pot + history).report.has("Methi: Harvest: due Sat 2027-01-30")
}

test "a new history doesn't take in the pot below it" {
  job = "- [ ] Water, daily, due 2027-01-07\n"
  once = run("# A\n{job}- [x] Sow\n### May\n{job}").text
  expect once == "# A\n{job}\n### History\n- 2027-01-07 Sow\n### May\n{job}"
}

test "a heading whose dated lines don't count is reported" {
  text = """
    ## Lemon
    - [ ] Feed every 30 days
    - [ ] Water every 3 days
    ## History
    - 2026-12-30 Feed
    ## Rain (needs 10 mm)
    - 2027-01-08 12 mm
    """
  result = run(text, "2027-01-08")
  expect reported_lines(result) == [4, 6]
  expect result.report == [
    "Lemon: Feed: due Fri 2027-01-08",
    "Lemon: Water: due Fri 2027-01-08",
    "",
    "To do on Fri 2027-01-08:",
    "  Lemon: Feed",
    "  Lemon: Water",
  ]
}

test "a history may be divided by year or month" {
  history = """
    ### History
    #### 2026
    - 2026-12-20 Sow methi
    #### January 2027
    - 2027-01-02 Feed
    """
  jobs =
    "- [ ] Sow methi every 40 days\n- [ ] Harvest 25 days after sowing\n- [ ] Feed every 10 days"
  text = rolled("## Methi\n{jobs}\n{history}")
  expect dates_in(text) == ["2027-01-29", "2027-01-14", "2027-01-12"]
  expect rolled(tick(text, "Feed")).ends_with("{history}\n- 2027-01-07 Feed")
}

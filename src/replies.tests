// How a scene asks for histories and reports, and reads the lists in them.
import json { Json }
import server/scenarios { Reply, TestClient }
import ./scenes { TestDeal }

// Reads each item of the list at `path`. `read_item` is given the item's own path.
pub fn list_at<T: Owned>(reply: Reply, path: Str, read_item: fn(Str) -> T) -> List<T> {
  List.filled_by(reply.int_at("{path}.size"), at => read_item("{path}.{at}"))
}

// A refusal's status, and the field that it blames, or else its code, or else its message.
pub fn refusal_of(reply: Reply) -> Text {
  said = ["field", "code", "error"].first_where(name => reply.body.contains("\"{name}\":"))
  "{reply.status()} {reply.text_at(said else panic("{reply.body} isn't a refusal"))}"
}

// One field of each item on a page.
pub fn column<T: Json + Owned>(page: Reply, field: Str) -> List<T> {
  list_at(page, "items", item => {
    json.try_decode<T>(page.json_at("{item}.{field}")) else panic("{field} has another type")
  })
}

// One field of each of a deal's versions.
pub fn history_of<T: Json + Owned>(reader: TestClient, deal: TestDeal, field: Str) -> List<T> {
  column<T>(reader.get("{deal.path}/history"), field)
}

// The win rates at a `path` in a report of them, each as "1 of 2" or "none".
pub fn rates_at(report: Reply, path: Str) -> List<Text> {
  list_at(report, path, stage => {
    rate = "{stage}.win_rate"
    if report.json_at(rate) == "null" { return "none" }
    "{report.int_at("{rate}.won")} of {report.int_at("{rate}.finished")}"
  })
}

// ## The two changes reports

pub const week: Str = "from=2026-11-02&to=2026-11-09"

pub fn pipeline_changes(reader: TestClient, query: Str = week) -> Reply {
  reader.get("/quarters/2026-Q4/changes?{query}")
}

pub fn forecast_changes(reader: TestClient, query: Str = week, quarter: Str = "2026-Q4") -> Reply {
  reader.get("/quarters/{quarter}/forecast/changes?{query}")
}

// Each line's deal, reason and amount, as in "3 postponed -300.00".
pub fn listed_changes(report: Reply) -> List<Text> {
  list_at(report, "changes", line => {
    "{report.int_at("{line}.deal_id")} {reason_and_amount(report, line)}"
  })
}

// The report's two ends, and its lines, as in "0.00 to 50.00, added 50.00".
pub fn pipeline_lines(report: Reply) -> Text { ends_and_lines(report, "pipeline") }
pub fn forecast_lines(report: Reply) -> Text { ends_and_lines(report, "forecast") }

fn ends_and_lines(report: Reply, figure: Str) -> Text {
  lines = list_at(report, "changes", line => ", {reason_and_amount(report, line)}")
  "{report.json_at("starting_{figure}")} to {report.json_at("ending_{figure}")}" + lines.join("")
}

fn reason_and_amount(report: Reply, line: Str) -> Text {
  "{report.text_at("{line}.reason")} {report.json_at("{line}.amount")}"
}

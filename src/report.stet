// Works out all that the command has to say about a file.
import ./checker { Problem, is_acceptable }
import ./criteria { Criteria }
import ./encoding
import ./records { Document }
import ./sheet
import ./units { System }
import ./xml

pub data Complaint { line: Int, message: Text }

// There's a sheet for each recipe that's accepted. Any complaint means that the check has failed.
pub data Report { sheets: List<Text> = [], complaints: List<Complaint> = [] }

pub fn on_file(contents: [u8], system: System, criteria: Criteria = Criteria {}) -> Report {
  // Each recipe is judged by the user's criteria, and shown in the user's units.
  claim before checker.judge(_, judged_by) { judged_by == criteria }
  claim before units.Measure.show(_, _, shown_in) { shown_in == system }

  // If any recipe is found, the report is on all that was found. Otherwise the file is refused.
  claim before on_document(document, _, _) {
    any records.read_document returned found { identical(document, found) }
  }

  claim after records.read_document(_) returned found {
    found.recipes.is_empty() or on_document called
  }

  claim every on_document returned report { result == report }
  claim on_document called or (result.sheets.is_empty() and not result.complaints.is_empty())

  text = encoding.decode(contents)
    else return refusal(1, "this isn't text in UTF-8, UTF-16 or a declared ISO-8859-1")
  root = xml.parse(text) catch e { return refusal(e.line, "this isn't valid XML: {e.message}") }
  document = records.read_document(root)
  if document.recipes.is_empty() {
    return refusal(root.line, "<{root.name}> holds no BeerXML recipe")
  }

  on_document(document, system, criteria)
}

fn on_document(document: Document, system: System, criteria: Criteria) -> Report {
  claim result.sheets.size == document.recipes.count(recipe => is_acceptable(recipe, criteria))

  // The check passes just when nothing is outside a recipe, and every recipe has its sheet.
  claim result.complaints.is_empty()
    == (document.strays.is_empty() and result.sheets.size == document.recipes.size)

  var report = Report {}
  report.add_problems(document.strays.map(checker.stray_problem))
  for at, recipe in document.recipes {
    invariant report.complaints.is_empty()
      == (document.strays.is_empty() and report.sheets.size == at)

    match checker.judge(recipe, criteria) {
      :accepted(accepted) => report.sheets.push(sheet.render(accepted, system))
      :rejected(problems) => {
        report.add_problems(problems)
        message =
          "{recipe.header.label()} is rejected: {problems.size.with_noun("problem", "problems")}"
        report.complaints.push(Complaint { line: recipe.header.line, message })
      }
    }
  }

  report
}

fn Report.add_problems(edit self, problems: [Problem]) {
  claim @complaints.size == old @complaints.size + problems.size

  for problem in problems {
    @complaints.push(Complaint { line: problem.line, message: problem.message() })
  }
}

fn refusal(line: Int, message: Str) -> Report {
  Report { complaints: [Complaint { line, message }] }
}

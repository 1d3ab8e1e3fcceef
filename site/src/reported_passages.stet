// The part of the Moderate screen where reports are judged.
import fields
import extra/data_table
import widgets/dialog
import widgets/relative_time { RelativeTime }
import ../../src/judging { CaseKey, ListedCase }
import ./writer_account { WriterAccount, describe }

// What the table sorts and searches by.
data Row { id: Text, title: Text, author: Text, reports: Text, opened_ms: Int }

Row is fields.Fields

fn row_of(case: ListedCase) -> Row {
  Row {
    id: case.key.case_id,
    title: case.title,
    author: describe(case.author),
    reports: case.reports.map(it => "{it.reason.label} {describe(it.reporter)}").join(", "),
    opened_ms: case.opened_at.ms(),
  }
}

pub view ReportedPassages(cases: List<ListedCase>) {
  live columns = [
    data_table.column("title", "Passage"),
    data_table.column("author", "Author"),
    data_table.column("reports", "Reported by"),
    data_table.column("opened_ms", "First reported", searchable: false),
    data_table.actions_column("Actions", 170),
  ]
  live table = data_table.table(cases.map(row_of), row => row.id, @columns)

  <data_table.DataTable table={@table} label="Reported passages">
    view cell(row, field) {
      if cases.first_where(case => case.key.case_id == row.id) is some(found) {
        <Cell case={found} field={field}/>
      }
    }
  </data_table.DataTable>
}

view Cell(case: ListedCase, field: Str) {
  match field {
    "title" => <div class="subject">
      <a href="/stories/{case.key.story_id}">{case.title}</a>
      <span class="detail muted">"Passage {case.key.number}"</span>
      if case.is_shown { <ShownWords case_key={case.key}/> } else { <ShowButton case={case}/> }
    </div>
    "author" => <span class="author"><WriterAccount account={case.author}/></span>
    "reports" => <ul class="reporters">
      for report in case.reports key report.reporter.id {
        <li>
          <span class="badge">{report.reason.label}</span> " "
          <WriterAccount account={report.reporter}/>
        </li>
      }
    </ul>
    "opened_ms" => <RelativeTime at={case.opened_at} is_past={true}/>
    else => <Decisions case={case}/>
  }
}

fn subject_of(case: ListedCase) -> Text { "passage {case.key.number} of {case.title}" }

view ShowButton(case: ListedCase) {
  fn show() {
    detail = "You'll never be able to claim “{case.title}” again."
    if case.is_finished
        or await dialog.confirm("Read part of an unfinished story?", detail, accept: "Show them") {
      await Server.judging.show_words(case.key)
    }
  }

  <button class="small" aria-label="Show the words: {subject_of(case)}" on.click={await show()}>
    "Show the words"
  </button>
}

view ShownWords(case_key: CaseKey) {
  live shown = Server.judging.words(case_key.story_id, case_key.number)

  if @shown is some(some(words)) {
    <div class="words">
      <p class="prose">{words.text}</p>
      if words.thread is some(name) { <p>"Opens: {name}"</p> }
    </div>
  }
}

view Decisions(case: ListedCase) {
  fn strike() {
    question = "Strike passage {case.key.number} of “{case.title}”?"
    detail =
      "Its words, and any thread that it opened, will never be shown again. This can't be undone."
    if await dialog.confirm(question, detail, accept: "Strike it", is_destructive: true) {
      await Server.judging.strike(case.key)
    }
  }

  <button
    class="ghost small"
    aria-label="Dismiss: {subject_of(case)}"
    on.click={await Server.judging.dismiss(case.key)}
  >
    "Dismiss"
  </button>
  <button class="ghost small" aria-label="Strike: {subject_of(case)}" on.click={await strike()}>
    "Strike"
  </button>
}

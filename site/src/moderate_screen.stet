// The moderators' screen, with the open reports and a table of every story.
import calls
import fields
import extra/data_table
import widgets/dialog
import widgets/relative_time { RelativeTime }
import ../../src/judging
import ../../src/moderation { Listing, ShutOut, Status }
import ./reported_passages { ReportedPassages }
import ./shell { Shell }
import ./start_story { StartStory }
import ./writer_account { WriterAccount, describe }

// What the table sorts, searches and filters by.
data Row {
  id: Text,
  title: Text,
  stage: Text,
  written: Int,
  holder: Text,
  shut_out: Text,
  last_written_ms: Int,
}

Row is fields.Fields

fn row_of(listing: Listing) -> Row {
  story = listing.status
  Row {
    id: story.id,
    title: story.title,
    stage: stage_of(story).label,
    written: story.written,
    holder: listing.holder.map(describe) else "",
    shut_out: listing.shut_out.map(it => describe(it.writer)).join(", "),
    last_written_ms: story.last_written_at.ms(),
  }
}

table Stage | label: Str      | tone: Literal {
  waiting   | "Waiting"       | "warning"
  held      | "Being written" | "primary"
  finished  | "Finished"      | "success"
}

fn stage_of(story: Status) -> Stage {
  if story.written == story.length { return :finished }
  if story.holder is none { :waiting } else { :held }
}

view ModerateScreen() at "/moderate" in Shell {
  live stories = await Server.moderation.list()
  live cases = await Server.judging.list()
  live columns = [
    data_table.column("title", "Story"),
    data_table.column("stage", "Stage", filter: true),
    data_table.column("written", "Passages", searchable: false),
    data_table.column("holder", "Held by"),
    data_table.column("shut_out", "Shut out"),
    data_table.column("last_written_ms", "Last moved", searchable: false),
    data_table.actions_column("Actions", 150),
  ]
  live table = data_table.table(@stories.map(row_of), row => row.id, @columns)

  <title>"Moderate"</title>
  <header>
    <hgroup>
      <h1>"Moderate"</h1>
      <p>"Keep the stories moving. You get no spoilers unless you ask, so you can play too."</p>
    </hgroup>
    <StartStory/>
  </header>
  <h2>"Reported passages"</h2>
  if @cases.is_empty() {
    <p class="muted">"No report is waiting."</p>
  } else {
    <ReportedPassages cases={@cases}/>
  }
  <h2>"All stories"</h2>
  <data_table.DataTable table={@table} label="Stories" empty="No story has been started yet.">
    view cell(row, field) {
      if @stories.first_where(story => story.status.id == row.id) is some(found) {
        <Cell listing={found} field={field}/>
      }
    }
  </data_table.DataTable>
}

view Cell(listing: Listing, field: Str) {
  live stage = stage_of(listing.status)

  story = listing.status

  match field {
    "title" => <a href="/stories/{story.id}">{story.title}</a>
    "stage" => <span class="status {@stage.tone}">{@stage.label}</span>
    "written" => <span class="written">"{story.written} of {story.length}"</span>
    "holder" => if story.holder is some(holder) and listing.holder is some(account) {
      <span class="holder">
        <WriterAccount account={account}/>
        <small class="muted">"Due " <RelativeTime at={holder.until}/></small>
      </span>
    }
    "shut_out" => if not listing.shut_out.is_empty() {
      <ul class="shut-out">
        for entry in listing.shut_out key entry.writer.id {
          <ShutOutWriter story={story} entry={entry}/>
        }
      </ul>
    }
    "last_written_ms" => <RelativeTime at={story.last_written_at} is_past={true}/>
    else => if @stage is not :finished { <Decisions story={story}/> }
  }
}

view ShutOutWriter(story: Status, entry: ShutOut) {
  fn let_back_in() {
    // The address comes first, since a pen name can reverse the text that follows it.
    question = "Let {entry.writer.email} ({entry.writer.name}) back in?"
    detail = "They can claim “{story.title}” again, until they miss one more turn in it."
    if await dialog.confirm(question, detail, accept: "Let them back in") {
      await Server.moderation.let_back_in(story.id, entry.writer.id)
    }
  }

  <li>
    <WriterAccount account={entry.writer}/>
    if entry.may_let_back_in {
      <button
        class="small"
        aria-label="Let back in: {entry.writer.email}, to {story.title}"
        on.click={await let_back_in()}
      >
        "Let back in"
      </button>
    } else {
      <small class="muted">"Ask another moderator."</small>
    }
  </li>
}

view Decisions(story: Status) {
  live decision = calls.deciding_on(story)

  fn free_from(holder: Str) {
    detail = "{holder} will lose their turn, and another writer can claim it."
    if await dialog.confirm("Free “{story.title}”?", detail, accept: "Free it") {
      await Server.moderation.free(@decision.seen)
    }
  }

  fn delete() {
    detail = "All that has been written in it will be lost."
    if await dialog.confirm(
      "Delete “{story.title}”?",
      detail,
      accept: "Delete it",
      is_destructive: true,
    ) {
      await Server.moderation.delete(@decision.seen)
    }
  }

  if story.holder is some(holder) {
    <button
      class="ghost small"
      aria-label="Free {story.title}"
      on.click={await free_from(holder.name)}
    >
      "Free"
    </button>
  }
  <button class="ghost small" aria-label="Delete {story.title}" on.click={await delete()}>
    "Delete"
  </button>
}
